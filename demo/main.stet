// A pump fills a reservoir over a day, and other orders arrive as it works. A tick is an hour, and
// work is in cubic meters.

import slowly { Fraction, Job, JobId, Levels, Queue }

const speeds = [10, 20, 30, 50]

data Order { placed_at: Int, name: Text, job: Job }

const orders: List<Order> = [
  Order { placed_at: 0, name: "reservoir", job: Job { work: 300, release: 0, deadline: 24 } },
  Order { placed_at: 4, name: "orchard", job: Job { work: 125, release: 6, deadline: 10 } },
  Order { placed_at: 7, name: "pool", job: Job { work: 80, release: 7, deadline: 9 } },
  Order { placed_at: 7, name: "pool", job: Job { work: 80, release: 7, deadline: 14 } },
]

// Runs the pump until `hour`, and returns the energy used. A pump's power is the cube of its speed.
fn pump_until(hour: Int, edit queue: Queue, names: Map<JobId, Text>) -> Fraction {
  var energy = Fraction(0)
  for run in queue.advance_to(hour) {
    name = names.get(run.job) else panic("every accepted job has a name")
    Console.print("  {run.start} to {run.end}: {run.work()} for the {name}, at speed {run.speed}")
    energy = energy.add(run.ticks().mul(Fraction(run.speed.pow(3))))
  }

  energy
}

fn main() {
  var queue = Queue(Levels(speeds)), names = Map<JobId, Text>()
  var energy = Fraction(0), pumped = 0
  for order in orders {
    energy = energy.add(pump_until(order.placed_at, edit queue, names))
    Console.print("The {order.name} needs {order.job.work} by hour {order.job.deadline}.")
    id = queue.submit(order.job) catch refusal {
      Console.print("  Refused: {refusal}.")
      continue
    }

    names[id] = order.name
    pumped += order.job.work
    Console.print("  Accepted. The lowest possible peak speed is now {queue.profile().peak()}.")
  }

  energy = energy.add(pump_until(24, edit queue, names))
  Console.print("Energy used: {energy}. At top speed: {pumped * queue.levels.top().pow(2)}.")
}
