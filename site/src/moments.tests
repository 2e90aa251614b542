// The moments that page tests share, as times from the start of a game. No move has been made
// before one, unless its comment says so.

// First Light. Solena's first boat, of tulips, sails through the west pool and under Eel Bridge.
pub const tulips_in_west_pool = 5s
pub const tulips_under_eel = 6s

// If Eel Bridge is lowered at the start, the tulips wait in the pool, and the lemons join them.
pub const tulips_held_in_west_pool = 7s
pub const two_boats_held_in_west_pool = 28s

// Two carts wait at Eel Bridge above. Below, a boat waits at Clock Bridge and a cart at Glass.
pub const three_queues = 19s

pub const first_light_bell = 90s

// Market Day. A boat of lemons sails through Solena's west pool, and has its ring from 8.6 s.
pub const lemons_in_west_pool = 9s
pub const lemons_last_ring = 10.35s

// In Anelos, one boat of pearls waits in the round pool, and another sails through the east pool.
pub const pearls_in_two_pools = 12s

// Spring Tide. A boat of tulips heads the queue in Solena's round pool, and later both cities jam.
pub const tulips_held_in_round_pool = 40s
pub const spring_tide_jam = 50s

// Watch 7. Its first order, a boat of lemons, is announced at 5 s and sets out at 10 s. It has its
// ring in Solena's round pool from 13.05 s, and stands there from 13.6 s.
pub const first_order_announced = 6s
pub const first_order_in_round_pool = 13.25s
pub const first_order_stands = 13.6s

// By these times, each game has ended and its result has opened.
pub const first_light_result = 92s
pub const watch_1_result = 64s
pub const watch_7_result = 37.5s
