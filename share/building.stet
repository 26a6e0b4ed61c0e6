// What kind of building a project is.

pub table Building | label: Str {
  performance      | "Concert hall or theater"
  studio           | "Studio"
  education        | "School or university"
  health           | "Hospital or clinic"
  office           | "Offices"
  housing          | "Housing"
  hospitality      | "Hotel or restaurant"
  civic            | "Library, museum or court"
  worship          | "Place of worship"
  other            | "Other building"
}
