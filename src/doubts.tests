// Asking a family whether they left out a generation, or counted one too many.
import tasks
import test_tabs { css }
import server/scenarios { becomes_true, checkpoint, last_as_reply, wait }
import ../share/kin { Doubt, Wanted }
import ./account { joined }
import ./applicant_steps {
  cannot_say, change_hometown, change_names, give_name, own, own_history, say_yes, version,
}
import ./decisions
import ./inquiries
import ./main { play }
import ./registrar_steps {
  ask_about_doubt, ask_for, basis, close, enter, explained, propose_line, reviewed,
}
import ./samples { forebears_in }
import ./scenes { Scene, enter_one_line, scene }

with scenarios, test_tabs

test "a family that left out a generation is asked about it in their own words, and says yes" {
  play(() => {
    Scene { rae, ann, id } = scene("영수 동수 상호")
    yeong_su = enter_one_line(rae)
    expect explained(rae, id) == [(yeong_su, :miscounted(:left_out(3)))]
    since = checkpoint()
    for telling in ["Was it 병철?", "충정공파이신가요?"] {
      expect ask_about_doubt(rae, id, :left_out(3), telling) fails e
        and e.message.contains("mustn't see")
    }

    ask_about_doubt(rae, id, :left_out(3), "Was 상호 really the father of 동수?")
    wait(1m)
    (mails, home) = (since.outgoing_calls("MAIL ann@example.com"), ann.open_tab("/inquiries/{id}"))
    expect mails.size == 1 and reviewed(rae, id).standing is :asked
    expect home.texts(css("form h2, form blockquote")) == [
      "Was there another generation between 동수 (the grandparent) and 상호 (the great-grandparent)?",
      "Was 상호 really the father of 동수?",
    ]
    for readable in [
      home.screen(),
      last_as_reply(mails).body,
      ann.post_call(Server.inquiries.mine()).body,
      ann.post_call(Server.inquiries.events(id)).body,
    ] {
      expect not readable.contains("병철") and not readable.contains("Byeong")
    }

    home.click("Yes")
    expect own(ann, id).answers.forebears == forebears_in("영수 동수 _ 상호")
    expect reviewed(rae, id).standing is :one_line
  })
}

test "what the family didn't know moves nearer when a blank is taken out" {
  play(() => {
    Scene { rae, ann, id } = scene("영수 _ _ 병철")
    yeong_su = enter_one_line(rae)
    second = enter(rae, "규현 병철 동수 영수")
    ask_for(rae, id, 5)
    cannot_say(ann, id)
    expect explained(rae, id)
      == [(yeong_su, :miscounted(:one_too_many(2))), (second, :miscounted(:one_too_many(2)))]

    ask_about_doubt(rae, id, :one_too_many(2))
    home = ann.open_tab("/inquiries/{id}")
    expect home.is_visible("Is the blank (the grandparent) one generation too many?")
    home.click("Yes")
    expect own(ann, id).answers.forebears == forebears_in("영수 _ 병철")
    comparison = reviewed(rae, id).comparison
    expect comparison.line_count == 2 and comparison.differences == [Wanted { back: 4 }]
    expect comparison.forgotten == [Wanted { back: 4 }] and comparison.suggestion is none
    expect rae.open_tab("/desk/{id}")
      .has_text(css(".advice"), "2× great-grandparent's name, which the family doesn't know")
  })
}

test "what they didn't know moves back for a blank that's put in, which they don't know either" {
  play(() => {
    Scene { rae, ann, id } = scene("영수 병철")
    _ = enter_one_line(rae)
    _ = enter(rae, "규현 병철 동일 영수")
    for back in [3, 12] {
      ask_for(rae, id, back)
      cannot_say(ann, id)
    }

    ask_about_doubt(rae, id, :left_out(2))
    say_yes(ann, id, each(none, some("?")))
    comparison = reviewed(rae, id).comparison
    expect comparison.forgotten == [Wanted { back: 2 }, Wanted { back: 4 }]
    expect comparison.line_count == 2 and comparison.suggestion is none
  })
}

test "a proposal stands when the family says no or doesn't know, and their yes cancels it" {
  play(() => {
    Scene { rae, ann, id } = scene("영수 동수")
    yeong_su = enter_one_line(rae)
    propose_line(rae, id, yeong_su)
    ask_about_doubt(rae, id, :left_out(2))
    home = ann.open_tab("/inquiries/{id}")
    reply = each("We don't know", "No")
    home.click(reply)
    expect reviewed(rae, id).standing is :proposed
    expect own(ann, id).answers.forebears == forebears_in("영수 동수")

    ask_about_doubt(rae, id, :left_out(2))
    home.reload()
    home.type("Their name, if you know it", " 태식 ")
    home.click("Yes")
    expect own(ann, id).answers.forebears == forebears_in("영수 태식 동수")
    expect reviewed(rae, id).basis.pending is none and own(ann, id).stage is :open

    question =
      "“Was there another generation between 영수 (the parent) and 동수 (the grandparent)?”"
    expect own_history(ann, id)[1..].map(it => (it.summary, it.detail)) == [
      ("Asked {question}", ""),
      ("Replied “{reply}” to {question}", ""),
      ("Asked {question}", ""),
      ("Replied “Yes” to {question}", "영수, 태식, 동수"),
    ]
  })
}

test "a doubt is only raised where a near line could have it, and while the inquiry is open" {
  (remembered, doubt): (Str, Doubt) = each(
    ("1 2 3 4 5 6 7 8 9 10 11 12", :left_out(2)),
    ("영수 _ 상호", :left_out(1)),
    ("영수 _ 상호", :left_out(2)),
    ("영수 _ 상호", :left_out(4)),
    ("영수 _ 상호", :one_too_many(1)),
    ("영수 _ 상호", :one_too_many(3)),
  )
  play(() => {
    Scene { rae, id, .. } = scene(remembered)
    _ = enter_one_line(rae)
    expect ask_about_doubt(rae, id, doubt) fails e and e.kind is :invalid
    ask_about_doubt(rae, id, :one_too_many(2))
    close(rae, id)
    expect ask_about_doubt(rae, id, :one_too_many(2)) fails e
      and e.message == "This inquiry is closed."
  })
}

test "a doubt stands until the names change, and takes only its own kind of reply" {
  play(() => {
    Scene { rae, ann, id } = scene("영수 동수 상호")
    _ = enter_one_line(rae)
    ask_for(rae, id, 3)
    expect say_yes(ann, id) fails e and e.message == "This question asks for a name."
    ask_about_doubt(rae, id, :left_out(3))
    expect give_name(ann, id, "병철") fails e and e.message == "This question takes a yes or a no."
    for other in [rae, joined("bo")] {
      expect other.send(Server.inquiries.say_yes(version(ann, id), none)) fails e
        and e.kind is :not_found
    }

    change_hometown(ann, id)
    expect own(ann, id).stage is :asked(_)
    change_names(ann, id, "영수")
    expect say_yes(ann, id) fails e and e.message == "There's no question waiting for you."
  })
}

test "a yes that crosses with another question moves the answers only as the family was asked" {
  play(() => {
    Scene { rae, ann, id } = scene("영수 동수 상호")
    _ = enter_one_line(rae)
    ask_about_doubt(rae, id, :left_out(3))
    racing = [
      ann.new_call(Server.inquiries.say_yes(version(ann, id), none)),
      rae.new_call(Server.decisions.ask_about(basis(rae, id), :one_too_many(2), "")),
    ]
    replies = simulate(only: [], () => tasks.map_index(2, i => racing[i].send()))
    expect replies.count(it => it.contains("changed_elsewhere")) == 1
    expect own(ann, id).answers.forebears == forebears_in(
      if replies[0].status() == 200 { "영수 동수 _ 상호" } else { "영수 동수 상호" }
    )
  })
}

test "a yes is stopped if the question has just changed on the family's screen" {
  play(() => {
    Scene { rae, ann, id } = scene("영수 동수 상호")
    _ = enter_one_line(rae)
    ask_about_doubt(rae, id, :left_out(3))
    home = ann.open_tab("/inquiries/{id}")
    ask_about_doubt(rae, id, :one_too_many(2))
    expect becomes_true(15s, () => home.has_text(css("form h2"), "one generation too many"))
    home.click("Yes")
    expect own(ann, id).answers.forebears == forebears_in("영수 동수 상호")
    home.click("Yes")
    expect own(ann, id).answers.forebears == forebears_in("영수 상호")
  })
}
