import ./notation { read_route, write_route }

fn route(text: Str) -> Route { read_route(text) else panic("that isn't a route") }

fn doubled(text: Str) -> Text? { with_other_leg(route(text)).map(stops => write_route(stops)) }

expect doubled("69.8.4") == "69.8.4_-69.8.0"
expect doubled("69.8.0_-69.9.0") == "69.8.0_-69.9.0_69.9.0_-69.8.0"
expect ["", "0.90.0", "69.8.4_-69.8.0", "69.8.0_0.5.1_-69.8.2"].all(text => doubled(text) is none)

// Only the last stop is spared from being repeated on the middle.
expect doubled("0.10.1_0.90.2") == "0.10.1_0.90.2_0.10.0"
expect doubled("0.90.0_69.8.0") == "0.90.0_69.8.0_-69.8.0_0.90.0"
expect doubled("69.8.0_0.90.0_0.90.0") == "69.8.0_0.90.0_0.90.0_0.90.0_-69.8.0"

// These mirror their ends, or each stop, but not when they're read backward.
expect doubled("9.1.0_5.2.0_-9.1.0") == "9.1.0_5.2.0_-9.1.0_9.1.0_-5.2.0_-9.1.0"
expect doubled("9.1.0_5.2.0_-9.1.0_-5.2.0") is not none

// The edge of the machine's reach.
expect doubled("250.-335.0_-250.235.0") == "250.-335.0_-250.235.0_250.235.0_-250.-335.0"
expect doubled("69.8.0_251.8.0") is none and doubled("475.8.0_0.90.0") is none
expect first_without_image(route("250.0.0_251.0.0_475.0.0")) == 1
expect first_without_image(route("250.0.0_-250.0.0")) is none
