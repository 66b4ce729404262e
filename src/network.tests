const pair = "a proposes x knows b\nb proposes x knows a"

fn network_with(max_delay: Delay, seed: u64) -> Network {
  Network.new(proof_only(Roster.parse(pair)), max_delay, random.new(seed))
}

// Sends a hundred numbered messages at once, and returns their numbers as they arrive.
fn arrivals(max_delay: Delay, seed: u64) -> List<Id> {
  var network = network_with(max_delay, seed), numbers = List<Id>(), previous = 1
  network.send(List.filled_by(100, n => Envelope {
    sender: 0,
    receiver: 1,
    message: :contacts([Id(n)]),
  }))

  while network.next() is some(:arrival(Envelope { message: :contacts([number]), .. })) {
    expect previous <= network.now <= max_delay
    previous = network.now
    numbers.push(number)
  }

  expect network.messages_sent == 100
  expect network.now > max_delay / 2  // The longer delays are used too.
  numbers
}

test "each message arrives once, in time" (max_delay: Delay, seed: u64) {
  expect arrivals(max_delay, seed).sorted() == List.filled_by(100, n => Id(n))
}

test "messages overtake each other, unless their delays are equal" {
  expect not arrivals(50, 1).is_sorted()
  expect arrivals(1, 1).is_sorted()
}
