// The numbers that the form asks for.
import json { Json }
import ../rules/measures { max_depth, max_length, max_level, max_margin }
import ../rules/supplies { max_flow, max_price }
import ./units { Quantity }

// The examples are in US units.
pub table Field     | label: Str                | quantity: Quantity | may_be_zero: Bool | most: Int  | example: Str {
  length            | "Length"                  | :distance          | false             | max_length | "60"
  width             | "Width"                   | :distance          | false             | max_length | "30"
  wing_length       | "Wing length"             | :distance          | false             | max_length | "20"
  wing_width        | "Wing width"              | :distance          | false             | max_length | "15"
  wing_depth        | "Wing depth"              | :distance          | true              | max_depth  | ""
  shallow           | "Shallow depth"           | :distance          | true              | max_depth  | "3.5"
  deep              | "Deep depth"              | :distance          | false             | max_depth  | "8"
  shelf             | "Shallow end length"      | :distance          | true              | max_length | "20"
  slope             | "Slope length"            | :distance          | true              | max_length | "25"
  calcium_now       | "Calcium in the pool"     | :level             | true              | max_level  | "950"
  calcium_tap       | "Calcium in tap water"    | :level             | true              | max_level  | "180"
  calcium_target    | "Calcium target"          | :level             | true              | max_level  | "350"
  stabilizer_now    | "Stabilizer in the pool"  | :level             | true              | max_level  | "160"
  stabilizer_tap    | "Stabilizer in tap water" | :level             | true              | max_level  | "0"
  stabilizer_target | "Stabilizer target"       | :level             | true              | max_level  | "50"
  salt_now          | "Salt in the pool"        | :level             | true              | max_level  | "3,200"
  salt_tap          | "Salt in tap water"       | :level             | true              | max_level  | "200"
  salt_target       | "Salt target"             | :level             | true              | max_level  | "3,200"
  margin            | "Safety margin"           | :percent           | true              | max_margin | "0"
  limit             | "Deepest safe drain"      | :drop              | false             | max_depth  | "24"
  flow              | "Refill flow"             | :flow              | false             | max_flow   | "20"
  price             | "Water price"             | :price             | true              | max_price  | "6.50"
}

pub Field is Json
