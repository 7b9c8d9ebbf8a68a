import server/scenarios
import ./account { joined, signed_in }
import ./main { play }

pub fn line_of(names: [Str]) -> NewLine {
  NewLine { people: names.map(name => NewPerson { name }), source: "Vol. 1, p. 1" }
}

test "an applicant can't enter a line" with scenarios {
  play(() => {
    entering = Server.entries.start_line(20, line_of(["상호", "동수"]))
    expect joined("ann").send(entering) fails e and e.kind is :forbidden
    expect not signed_in("admin").send(entering).is_empty()
  })
}

test "a line can't run past the last generation" with scenarios {
  play(() => {
    entering = Server.entries.start_line(150, line_of(["상호", "동수"]))
    expect signed_in("admin").send(entering) fails e and e.message.contains("generation 151")
  })
}
