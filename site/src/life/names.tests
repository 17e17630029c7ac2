expect Set.of(names).size == names.size
