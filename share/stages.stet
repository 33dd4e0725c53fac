// The three steps from visitor to mender, in their order.
pub table Stage | to_do: Str     | done: Str        | meaning: Str {
  watch         | "Watch"        | "Watched"        | "Sit with a mender through a whole repair."
  help          | "Help"         | "Helped"         | "Do part of a repair, at a later session."
  repair        | "Repair alone" | "Repaired alone" | "Do it all, at a third session, while a mender looks on."
}
