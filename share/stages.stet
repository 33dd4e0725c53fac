// The three steps from visitor to mender, in their order.
pub table Stage | to_do: Str     | done: Str        | meaning: Str {
  watch         | "Watch"        | "Watched"        | "Sit with a mender through a whole repair."
  help          | "Help"         | "Helped"         | "Do part of a repair, with a mender beside you."
  repair        | "Repair alone" | "Repaired alone" | "Do a whole repair, while a mender looks on."
}
