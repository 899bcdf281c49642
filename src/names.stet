// The names that the farm's records use. Each kind has its own type, so that two can't be swapped.
pub type Field = distinct Text
pub type Soil = distinct Text
pub type Crop = distinct Text
pub type Product = distinct Text
