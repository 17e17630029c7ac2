// How one ray is told from another, while rays come and go.

// A ray keeps its tag for life, and no later ray is given the same one.
pub type Tag = Size

// There are more of these than there can be rays in the bay.
pub const names: List<Text> = [
  "Ahi", "Alba", "Aru", "Bahari", "Brisa", "Calypso", "Coral", "Delmar", "Dory", "Eddy", "Estela",
  "Faro", "Finn", "Galia", "Halley", "Hina", "Indigo", "Isla", "Juno", "Kai", "Koa", "Lani", "Lumi",
  "Maris", "Moana", "Nalu", "Nerida", "Ola", "Ondine", "Pali", "Perla", "Quill", "Rua", "Sable",
  "Selkie", "Tavi", "Thalia", "Umi", "Vela", "Wren", "Xola", "Yara", "Zale", "Zuri", "Anela",
  "Bruma", "Caspian", "Duna", "Elio", "Fiora", "Gull", "Haru", "Ione", "Jura", "Kelda", "Laguna",
  "Mira", "Nami", "Onda", "Pelagia", "Rio", "Sirena", "Tasi", "Undine",
]

pub fn name_of(tag: Tag) -> Text { names[tag % names.size] }
