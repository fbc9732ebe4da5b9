import random
import ./helpers { recording_of, whole_words }
import ./words { WordSize }

fn square_wave(low: Size, high: Size) -> Text { ("_".repeat(low) + "-".repeat(high)).repeat(5) }

test "a glitch is up to a quarter of the clock's shorter pulse, or one sample if that's more" {
  expect of(recording_of([square_wave(2, 2)]), Choices {}).glitch_limit == 1
  expect of(recording_of([square_wave(40, 7)]), Choices {}).glitch_limit == 1
  expect of(recording_of([square_wave(8, 40)]), Choices {}).glitch_limit == 2
  expect of(recording_of([square_wave(40, 40)]), Choices {}).glitch_limit == 10
  expect of(recording_of(["____"]), Choices {}).glitch_limit == 1
}

test "a clock that changes at every sample needs a glitch limit of 0" {
  cable = recording_of([square_wave(1, 1)])
  expect of(cable, Choices {}).bus?.clock == none
  expect of(cable, Choices { glitch_limit: 0 }).bus?.clock == 0
}

test "the user can name the clock, or rule a wire out" {
  cable = recording_of([square_wave(2, 2).repeat(2), square_wave(4, 4)])
  named = of(cable, Choices { clock: 1 })
  expect named.bus?.clock == 1 and named.suggested_clock == 0
  expect of(cable, Choices { ignored: [0] }).bus?.clock == 1
}

test "the data wires are the others that change, unless the user names them" {
  slow = square_wave(4, 4)
  cable = recording_of([slow, "-".repeat(40), square_wave(2, 2).repeat(2), slow])
  expect of(cable, Choices {}).bus?.data == [0, 3]
  expect of(cable, Choices { ignored: [0] }).bus?.data == [3]
  expect of(cable, Choices { data: [3, 1, 3] }).bus?.data == [1, 3]
  expect of(cable, Choices { data: [2] }).bus?.clock == 0
}

test "a pause is more than a cycle and a half, unless the user says otherwise" {
  cable = recording_of([square_wave(5, 5)])
  expect of(cable, Choices {}).bus?.words.framing.longest_gap == 15
  expect of(cable, Choices { longest_gap: 99 }).bus?.words.framing.longest_gap == 99
}

test "the edge is suggested, unless the user names it" {
  cable = recording_of(["__--__--__--__--__--", "__----____--------__"])
  expect of(cable, Choices {}).bus?.words.framing.edge == :falling
  expect of(cable, Choices { edge: :rising }).bus?.words.framing.edge == :rising
}

test "a slower wire sets the glitch limit if it's steadier than the busiest" {
  // The bursts have 2 steady cycles each, and the slower wire has one in every 16 samples.
  slow = square_wave(8, 8).repeat(10)
  close_bursts = ("__--".repeat(4) + "_".repeat(4)).repeat(40)
  spaced_bursts = ("__--".repeat(4) + "_".repeat(24)).repeat(20)
  expect of(recording_of([close_bursts, slow]), Choices {}).glitch_limit == 1
  expect of(recording_of([spaced_bursts, slow]), Choices {}).glitch_limit == 2
}

test "a miniature that misleads changes nothing" {
  // Pieces of 64 samples make runs of 2, which here fall where wire 1 alone seems to be a clock.
  clock = square_wave(8, 8).repeat(24)
  other = ("_".repeat(32) + "-".repeat(32)).repeat(30)
  misled = recording_of([clock, other], 64)
  expect of(try misled.miniature(), Choices {}).suggested_clock == 1

  found = of(misled, Choices {})
  expect found.suggested_clock == 0 and found.glitch_limit == 2
  expect found.surveys.map(it => it.changes) == [239, 59] + List.filled(14, 0)
}

type SentWord { at: Size, value: u64, cycle: Size }

// What's expected comes from the senders, and not from any rule about what a pause is.
test "only the words that were sent whole have values, at any mix of speeds" (seed: u32) {
  var rng = random.new(seed), clock = "", data = "", sent = List<SentWord>()
  word_size = WordSize(2 + rng.below(7))
  for _ in 0..=rng.below(6) {
    half = 1 + rng.below([3, 12][rng.below(2)])
    var word = SentWord { at: 0, value: 0, cycle: 2 * half }
    for index in 0..2 + rng.below(3 * word_size) {
      if index % word_size == 0 { (word.at, word.value) = (clock.size + half, 0) }
      bit = rng.below(2)
      clock.add("_".repeat(half) + "-".repeat(half))
      data.add(["_", "-"][bit].repeat(word.cycle))
      word.value = 2 * word.value + u64(bit)
      if (index + 1) % word_size == 0 { sent.push(word) }
    }

    // The sender stops for a few of its own cycles, often in mid-word.
    idle = "_".repeat((3 + rng.below(4)) * word.cycle)
    clock.add(idle)
    data.add(idle)
  }

  choices = Choices { clock: 0, data: [1], edge: :rising, word_size, glitch_limit: 0 }
  bus = try of(recording_of([clock, data], 2 + rng.below(300)), choices).bus
  shown = whole_words(bus)
  for word in shown { expect sent.map(it => (it.at, it.value)).has(word) }

  // And none is lost, unless it's slower than the clock usually is.
  for word in sent.filter(it => it.cycle <= bus.cycle) { expect shown.has((word.at, word.value)) }
}
