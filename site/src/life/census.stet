// The bay in numbers, for the page to show.
import ../rules/chains { Chains }
import ../rules/ledger { Ledger }

// A ray that swims alone isn't counted among the `chains`.
pub data Census { rays: Int, chains: Int, longest: Int, swallowed: Int }

pub fn Census.of(chains: Chains, ledger: Ledger) -> Census {
  claim result.rays == chains.links.size and result.swallowed == ledger.swallowed()

  Census {
    rays: chains.links.size,
    chains: chains.links.count(link => link.place == 1),
    longest: chains.links.map(link => link.place + 1).max() else 0,
    swallowed: ledger.swallowed(),
  }
}
