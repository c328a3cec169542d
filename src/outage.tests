// Whose turn it is after the ring has been without a quorum.
import ./examples { ring_of }
import ./field { Field, Weather }
import ./ring { Place, Ring }

const blackout: Weather = Weather { loss: 1.0 }

// Returns five blocks, A to E, with the default margin and timeout, 1 s before B's lease ends.
fn near_end_of_b(seed: Int) -> Field {
  var field = Field(Ring { ..ring_of([10_000; 5]), margin: 5000 }, seed)
  field.run_until_opens(1)
  field.run_for(9000)
  field
}

fn Field.lose_everything_for(edit self, time: Int) {
  weather = replace(edit @weather, blackout)
  @run_for(time)
  @weather = weather
}

// Runs until there have been this many waterings, and returns their blocks as letters.
fn Field.first_blocks(edit self, count: Int) -> Text {
  for _ in 0..600 {
    if @waterings.size < count { @run_for(@ring.timeout) }
  }

  @order_since(0).first_items(count).map(place => "{Char(u8('A' + place))}").join("")
}

test "after an outage of any length, the next block waters within three timeouts" {
  var field = near_end_of_b(each(0..4))
  field.lose_everything_for(1000 + each(5000, 30_000, 3_600_000))
  back_at = field.now
  expect field.first_blocks(6) == "ABCDEA"
  expect field.waterings[2].opened_at - back_at <= 3000
}

test "a block that died in the outage is skipped, which takes one more timeout" {
  var field = near_end_of_b(each(0..4))
  field.power_off(2)
  field.lose_everything_for(1000 + each(30_000, 3_600_000))
  back_at = field.now
  expect field.first_blocks(5) == "ABDEA"
  expect field.waterings[2].opened_at - back_at <= 4000
}

test "when most controllers lose power and come back, the order goes on" {
  var field = near_end_of_b(each(0..4))
  places: List<Place> = [each(2, 0), 3, 4]
  for place in places { field.power_off(place) }
  field.run_for(31_000)
  for place in places { field.power_on(place) }
  counted_at = field.now + field.ring.time_to_outlast(10_000)
  expect field.first_blocks(5) == "ABCDE"
  expect 0 <= field.waterings[2].opened_at - counted_at <= 3000
}

test "a block that stays cut off is skipped, and doesn't get that water back" {
  var field = near_end_of_b(each(0..4))
  field.partition([2])
  field.lose_everything_for(1000 + each(30_000, 3_600_000))
  field.run_for(8000)
  field.cut_links.clear()
  expect field.first_blocks(7) == "ABDEABC"
}

test "an outage that ends while the blocks are replacing the token passes none of them over" {
  var field = Field(Ring { ..ring_of([1000; 8]), margin: 250, timeout: 50 }, each(0..4))
  field.run_until_opens(1)
  field.run_for(900)
  field.lose_everything_for(650)
  expect field.first_blocks(4) == "ABCD"
}

test "in a ring of two, the first block waters alone if the second is dead" {
  var field = Field(Ring { ..ring_of([10_000; 2]), margin: 5000 })
  field.power_off(1)
  expect field.first_blocks(3) == "AAA"
}
