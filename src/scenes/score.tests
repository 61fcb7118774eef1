// What anyone can ask about a moor: its weather, its score, and why a pipe sings as it does.
import server/scenarios { power_loss, start, write_bytes }
import ./helpers { bob_visits_a_moor_of_gales, exchange, join, score_lines, send, with_server }

with scenarios

test "anyone can see the weather" {
  with_server(() => {
    chart = send("visitor", "weather").lines()
    expect chart[1] == "  beat    1       9       17      25"
    expect chart[3] == "  lane 2  b.......p.......s.......p......."
    expect chart.last() == "In knots: p puff 16, b breeze 26, s squall 40, G gale 58."
  })
}

test "the score is the same after a power failure, whatever order the moor was built in" {
  with_server(() => {
    _ = join("ann")
    for line in ["pipe 3:1 A3", "pipe 1:1 A3", "pipe 1:3 C4"] { _ = send("ann", line) }
    before = score_lines("ann")
    expect before[0].ends_with("| A3 1:1, A3 3:1")
    expect before[2].ends_with("| C4 1:3")

    power_loss()
    start([])
    expect score_lines("later") == before
  })
}

test "a visitor who asks about any beat is told what the score has on it" {
  with_server(() => {
    _ = join("ann")
    _ = send("ann", "pipe 4:9 A3")
    for index, line in score_lines("visitor") {
      story = send("visitor", "why 4:9 {index + 1}")
      expect story.contains("on beat {index + 1}")
      expect story.contains("It sounds A3 (") == line.ends_with("| A3 4:9")
      expect story.contains("It sounds A4 (") == line.ends_with("| A4^2 4:9")
    }
  })
}

test "a score that's held up partway is all from before a change, and the next is all from after" {
  with_server(() => {
    _ = bob_visits_a_moor_of_gales()
    before = send("ann", "score")
    _ = write_bytes("bob", "score\n".repeat(10), 0s)
    _ = send("ann", "transpose 1 -2")
    after = send("ann", "score")

    received = exchange("bob", "")
    (earlier, later) = (received.count(before), received.count(after))
    expect earlier > 0 and later > 0 and earlier + later == 10
  })
}
