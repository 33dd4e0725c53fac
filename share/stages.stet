// The three steps from visitor to mender, in their order.
pub table Stage | to_do: Str     | done: Str {
  watch         | "Watch"        | "Watched"
  help          | "Help"         | "Helped"
  repair        | "Repair alone" | "Repaired alone"
}
