// Sets of cells, for claims.

pub spec data CellSet { cells: List<Int> }

pub spec fn CellSet.has(self, cell: Int) -> Bool { @cells.has(cell) }

// The cells `first..end`.
pub spec fn span(first: Int, end: Int) -> CellSet {
  opaque

  claim every cell in first..end { result.has(cell) }
  claim every cell in result.cells { first <= cell < end }

  prove every cell in first..end { range_list(first, end)[cell - first] == cell }

  CellSet { cells: range_list(first, end) }
}

pub spec fn CellSet.union(self, other: CellSet) -> CellSet {
  opaque

  claim every cell: Int { result.has(cell) == (@has(cell) or other.has(cell)) }

  CellSet { cells: @cells + other.cells }
}

pub spec fn CellSet.intersection(self, other: CellSet) -> CellSet {
  opaque

  claim every cell: Int { result.has(cell) == (@has(cell) and other.has(cell)) }

  CellSet { cells: @cells.filter(cell => other.has(cell)) }
}
