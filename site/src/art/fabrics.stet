// The shop's bolts of cloth. Each is a square tile with a motif in thin lines.
import ./marks { Ink }

pub const tile_size = 24

pub table Fabric | ground: Ink  | thread: Ink  | motif: Str {
  pinstripe      | :teal        | :pale_teal   | "M0 4h24M0 12h24M0 20h24"
  well_print     | :orange      | :pale_orange | "M4 12a8 8 0 1 0 0-.1M9 12a3 3 0 1 0 0-.1"
  herringbone    | :teal        | :pale_teal   | "M0 0l8 12-8 12M8 0l8 12-8 12M16 0l8 12-8 12"
  wave_print     | :orange      | :pale_orange | "M0 6q6-8 12 0t12 0M0 18q6-8 12 0t12 0"
  lozenge        | :teal        | :pale_teal   | "M12 2l10 10-10 10-10-10zM12 9l3 3-3 3-3-3z"
  kente          | :orange      | :pale_orange | "M0 2h12M0 6h12M0 10h12M14 12v12M18 12v12M22 12v12M15 6l3-3 3 3-3 3z"
  orange_check   | :pale_orange | :orange      | "M0 6h24M0 18h24M6 0v24M18 0v24"
  orange_sprig   | :pale_orange | :orange      | "M6 9v-6M3 5l3 4 3-4M18 21v-6M15 17l3 4 3-4"
  teal_hoops     | :pale_teal   | :teal        | "M0 10h24M0 12h24M0 14h24"
  teal_dots      | :paper       | :teal        | "M5 6a1 1 0 1 0 0-.1M17 18a1 1 0 1 0 0-.1"
}
