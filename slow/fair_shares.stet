// Draws more cases than the gate has time for, since it doesn't optimize its scripts.
//
//   stet build slow/fair_shares.stet -o tmp/fair_shares && tmp/fair_shares

import ../test/fair_shares

fn main() { fair_shares.check_shares(draw_count: 200) }
