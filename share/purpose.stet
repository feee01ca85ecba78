// What power is used for.

pub table Purpose | label: Str {
  home            | "Home"
  mill            | "Mill"
  welding         | "Welding shop"
  shop            | "Shop"
  other           | "Other"
}
