// A freight planner shares a ship's weight and volume among shippers. Two of them book through one
// forwarder, and the post office has a guaranteed allotment that it claims late.
import fairshare { Scheduler }

type Limit = tonnes | cubic_meters

// Shippers are named by Text, and bookings by their numbers.
type Ship = Scheduler<Text, Limit, Int>

const shippers: List<Text> = ["steelworks", "florist", "toymaker", "post office"]

fn book(edit ship: Ship, now: Moment) -> Moment? {
  outcome = ship.schedule(now)
  Console.print("At {now}:")
  for event in outcome.events {
    Console.print(match event {
      :granted(booking) => "  {booking} is confirmed"
      :noticed(booking, deadline) => "  {booking} will be bumped at {deadline}"
      :spared(booking) => "  {booking} can stay after all"
      :revoked(booking) => "  {booking} is bumped"
      :reserved(booking, until) => "  room is kept for {booking} until {until}"
      :lapsed(booking) => "  room is no longer kept for {booking}"
    })
  }

  for booking in outcome.blocked { Console.print("  {booking} has to wait for a cancellation") }
  for shipper in shippers {
    Console.print(
      "  {shipper} has {ship.held(shipper, :tonnes)} t and {ship.held(shipper, :cubic_meters)} m³"
    )
  }

  outcome.next_deadline
}

fn main() {
  var ship = Ship.new([(:tonnes, 100), (:cubic_meters, 200)], 2h)
  ship.add_tenant("steelworks")
  ship.add_tenant("forwarder", weight: 2)
  ship.add_tenant("florist", parent: "forwarder")
  ship.add_tenant("toymaker", parent: "forwarder")
  ship.add_tenant("post office", minimum: [(:tonnes, 20), (:cubic_meters, 40)])

  for n in 1..=5 {
    ship.submit(100 + n, "steelworks", [(:tonnes, 25), (:cubic_meters, 10)])
    ship.submit(200 + n, "florist", [(:tonnes, 5), (:cubic_meters, 40)])
    ship.submit(300 + n, "toymaker", [(:tonnes, 10), (:cubic_meters, 30)])
  }

  // A real planner would pass Clock.now(), and set a timer for each deadline.
  opening = Moment.from_seconds(1_800_000_000)
  _ = book(edit ship, opening)

  ship.submit(401, "post office", [(:tonnes, 15), (:cubic_meters, 40)])
  var next: Moment? = opening + 1h
  while next is some(now) { next = book(edit ship, now) }
}
