// The lemmas that only this module's proofs use.
part of check

proof fn other_labels_are_ignored(
  labels: [Condition],
  rows: [Condition],
  product: Product,
  crop: Crop,
  soil: Soil,
) {
  require every row: Condition {
    rows.has(row) == (labels.has(row) and row.product == product)
  }

  claim every row: Condition {
    is_applicable(row, rows, product, crop, soil) == is_applicable(row, labels, product, crop, soil)
  }
}

proof fn filter_twice(
  crops: [Crop],
  first: fn(Crop) -> Bool,
  second: fn(Crop) -> Bool,
  both: fn(Crop) -> Bool,
) {
  require every crop in crops { both(crop) == (first(crop) and second(crop)) }
  claim crops.filter(first).filter(second) == crops.filter(both)
}
