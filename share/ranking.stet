import ./offer { max_versions }

// The positions of the versions that a backer would accept, best first.
pub type Ranking = List<Size>
  where 1 <= it.size <= max_versions and Set.of(it).size == it.size,
    "Rank at least one version, and none twice."
