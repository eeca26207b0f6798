// The viewpoints, in the order that they take turns.
pub table Position | label: Str {
  support          | "For"
  oppose           | "Against"
  neutral          | "Neutral"
}
