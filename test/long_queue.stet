// Like queue.stet, but the fills last until the discards are nearly out of time. A shipment then
// gets its turn ahead of them, just as the ones that were queued begin.
import ./queue

fn main() { queue.ship_during_floods(fills: 30, floods: [900]) }
