// Searching for a word, with `q`.
import ../charity {
  Charity, Wording, added, cleared, excerpts, form_end, lacking_one, report_end, skip_days, story,
}
import ../main { with_server }

with main

const nothing_found: Str = `{"cleared":[],"lacking_one":[]}`

// ## What a word narrows

test "a word narrows a search to the photos that have it in their titles" {
  with_server(() => {
    team = Charity()
    for title in ["The new PUMP", "The well", "Pumping water"] { _ = team.add_titled(title) }
    _ = added(team.send_item([], wording: Wording { title: "Harvest", content: "wells/pump.jpg" }))

    found = team.search_for("pump")
    expect cleared(found) == [3, 1] and excerpts(found) == ["Pumping water", "The new PUMP"]
    expect team.search_for(" pump ").body == found.body
    expect team.search_for("tractor").body == nothing_found

    unnarrowed = team.search(["print"], report_end)
    expect cleared(unnarrowed) == [4, 3, 2, 1] and not unnarrowed.contains("excerpt")
  })
}

test "a quotation's excerpt is from its title, or else from its words" {
  with_server(() => {
    team = Charity()
    content = "Before the well came I walked four hours. Now the pump is beside our school, and the pump never fails."
    amina = team.add_consenting("Amina", ["print"], form_end)
    _ = added(team.send_item([amina], "quotation", Wording { title: "Mornings", content }))

    expect excerpts(team.search_for("pump")) == ["four hours. Now the pump is beside our schoo"]
    expect excerpts(team.search_for("BEFORE")) == ["Before the well came I wal"]
    expect excerpts(team.search_for("fails")) == [" and the pump never fails."]
    expect excerpts(team.search_for("in")) == ["Mornings"]
    expect excerpts(team.search_for("or")) == ["Mornings"]  // It's in "Before" too.
    expect cleared(team.search_for("four hours")) == [1]
    expect team.search_for("hours four").body == nothing_found
    expect team.search_for("pump", more: "&kind=photo").body == nothing_found

    schools = added(team.worker.post("/projects", `{"name":"Schools"}`))
    expect Charity { ..team, project_id: schools }.search_for("pump").body == nothing_found
  })
}

test "a word narrows both lists, and leaves what's lacking and the names as they are" {
  with_server(() => {
    team = Charity()
    amina = team.add_consenting("Amina", ["print", "web", "name"], form_end)
    (ben, chloe) = (team.add_consenting("Ben", ["print"], form_end), team.add_person("Chloe"))
    (morning, noon) =
      (team.add_titled("Pump, morning", [amina]), team.add_titled("Pump, noon", [ben]))
    _ = (team.add_titled("Pump, evening", [chloe]), team.add_titled("Market", [ben]))

    found = team.search_for("pump", ["print", "web"])
    expect cleared(found) == [morning] and lacking_one(found) == [noon]
    expect excerpts(found, "lacking_one") == ["Pump, noon"]
    expect found.json_at("lacking_one.0.lacks")
      == `{"person_id":2,"use":"web","reason":"never_given"}`
    expect team.search_for("morning", ["print", "name"]).json_at("cleared.0.names")
      == `[{"person_id":1,"name":"Amina"}]`
  })
}

test "a word's pages skip the items that don't have it, and give each of the others once" {
  with_server(() => {
    team = Charity()
    for title in ["ΟΔΟΣ", "Well", "οδος", "Well", "Well", "Οδοσ", "Well"] {
      _ = team.add_titled(title)
    }

    _ = added(team.send_item([], wording: Wording { content: "οδος.jpg" }))
    expect team.pages_for("οδοΣ").map(cleared) == [[6], [3], [1]]
  })
}

// ## What matches

test "a word is plain text, in any case but with its own accents" {
  with_server(() => {
    team = Charity()
    for title in ["La nouvelle École", "100% clean", "well_2", "well 2"] {
      _ = team.add_titled(title)
    }

    expect excerpts(team.search_for("éCOLE")) == ["La nouvelle École"]
    expect excerpts(team.search_for("%")) == ["100% clean"]
    expect excerpts(team.search_for("l_2")) == ["well_2"]
    for q in ["ecole", "\\", ".", "l*", "(", "'", "\u{0}"] {
      expect team.search_for(q).body == nothing_found
    }
  })
}

test "a word is found however its accents are stored" {
  with_server(() => {
    team = Charity()
    for title in ["Café", "Cafe\u{301}", "Cafe"] { _ = team.add_titled(title) }
    for q in ["CAFÉ", "cafe\u{301}"] {
      expect excerpts(team.search_for(q)) == ["Cafe\u{301}", "Café"]
    }

    expect excerpts(team.search_for("cafe")) == ["Cafe"]
  })
}

test "a word is found in any mix of spellings, and its excerpt is as it was entered" {
  with_server(() => {
    team = Charity()
    (house, house_apart) = ("\u{9ac}\u{9be}\u{9dc}\u{9bf}", "\u{9ac}\u{9be}\u{9a1}\u{9bc}\u{9bf}")
    for title in [house, house_apart] { _ = team.add_titled(title) }
    for q in [house_apart, house] { expect excerpts(team.search_for(q)) == [house_apart, house] }

    for (title, q) in [
      ("Vi\u{ea}\u{323}t Nam", "Vi\u{1ec7}t"),
      ("Caf\u{e9} de l'E\u{301}cole", "caf\u{e9} de l'\u{e9}cole"),
      ("Τα\u{390}ζω", "ΤΑ\u{3aa}\u{301}ΖΩ"),
    ] {
      _ = team.add_titled(title)
      expect excerpts(team.search_for(q)) == [title]
    }
  })
}

test "a letter isn't found without its accent in any script, but a vowel sign is no accent" {
  with_server(() => {
    team = Charity()
    for (apart, joined, q) in [
      ("\u{30cf}\u{309a}\u{30f3}", "\u{30d1}\u{30f3}", "\u{30cf}"),
      ("\u{91c}\u{93c}\u{92e}\u{940}\u{928}", "\u{95b}\u{92e}\u{940}\u{928}", "\u{91c}"),
      ("\u{642}\u{631}\u{627}\u{654}", "\u{642}\u{631}\u{623}", "\u{642}\u{631}\u{627}"),
    ] {
      _ = (team.add_titled(apart), team.add_titled(joined))
      expect team.search_for(q).body == nothing_found
    }

    with_vowel_sign = team.add_titled("\u{91c}\u{93e}\u{928}")
    expect cleared(team.search_for("\u{91c}")) == [with_vowel_sign]
  })
}

test "an excerpt has 20 characters on each side, however many bytes they take" {
  with_server(() => {
    team = Charity()
    _ = team.add_titled("{"é".repeat(25)}pump{"🌍".repeat(25)}")
    expect excerpts(team.search_for("pump")) == ["{"é".repeat(20)}pump{"🌍".repeat(20)}"]
  })
}

test "a word has 1 to 100 characters, without the spaces at its ends" {
  with_server(() => {
    team = Charity()
    for q in ["", "   ", "a".repeat(101)] { expect team.search_for(q).status() == 400 }
    for q in ["é".repeat(100), " {"é".repeat(100)} "] { expect team.search_for(q).status() == 200 }
    expect team.search_for("pump", more: "&kind=").status() == 200
  })
}

test "a word's limit counts an accent that's typed apart" {
  with_server(() => {
    team = Charity()
    _ = team.add_titled("\u{e9}".repeat(100))
    expect excerpts(team.search_for("e\u{301}".repeat(50))) == ["\u{e9}".repeat(70)]
    expect team.search_for("e\u{301}".repeat(51)).status() == 400
  })
}

test "a Thai tone mark is no accent" {
  with_server(() => {
    team = Charity()
    _ = team.add_titled("\u{e44}\u{e21}\u{e48}")
    expect excerpts(team.search_for("\u{e44}\u{e21}")) == ["\u{e44}\u{e21}\u{e48}"]
  })
}

// ## What was withdrawn

test "a word finds a withdrawn item only for another use, or once it's agreed to again" {
  with_server(() => {
    team = Charity()
    (amina, item) = team.add_story()
    _ = team.withdraw(amina, ["web"])

    for q in ["story", "ill", "tractor"] {
      expect team.search_for(q, ["web"]).body == nothing_found
    }

    expect excerpts(team.search_for("ill")) == [story.content]

    skip_days(2)
    _ = added(team.send_consent(amina, ["web"], given_on: "2027-03-03"))
    found = team.search_for("ill", ["web"])
    expect lacking_one(found) == [item] and excerpts(found, "lacking_one") == [story.content]
  })
}

test "a word's pages don't tell whether a withdrawn item has it" {
  with_server(() => {
    team = Charity()
    (amina, mother) = (team.add_consenting("Amina", ["print"], form_end), team.add_person("Mother"))
    (child, unasked) = (team.add_person("Zawadi", "2018-01-01"), team.add_person("Ben"))
    _ = (team.add_guardian(child, mother), team.withdraw_all(amina), team.withdraw_all(child))

    // The child's new form stops counting, so the withdrawal is their last word again.
    skip_days(2)
    _ = added(team.send_consent(child, ["print"], mother, "2027-03-03", form_end))
    _ = team.remove_guardian(child, mother)

    casts: List<List<Int>> = [[amina], [], [child], [], [child, unasked]]
    for people in casts {
      _ = team.add_titled(if people.is_empty() { "Pump, well" } else { "Pump, secret" }, people)
    }

    expect lacking_one(team.search(["print"], report_end)) == [3, 1]
    expect team.pages_for("secret").map(page => page.body) == [nothing_found]
    expect team.pages_for("pump").map(cleared) == [[4], [2]]
  })
}
