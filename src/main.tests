// Scenes run the real main on a simulated network, disk and clock.
import test_tabs { css, open_tab }
import server/scenarios { TestClient }
import ./account { joined, signed_in }
import ./harbor_conf { fill_harbor_conf }
import ./helpers { add_topic, change_to, deciding, drafting_of, set_profile }
import ./people { disable }
import ./profiles { Profile }
import ./proposals { Pitch }
import ./rows { Abstract, Paragraph, Title, TopicName, UserName }

// Starts the server and runs a scene.
pub fn play(scene: fn()) { play_on([], scene) }

pub fn play_on(files: [(Str, [u8])], scene: fn()) {
  scenarios.run(main, settings: settings().map(it => it[..]), files: files, scene)
}

pub fn play_beside(service: concurrent fn(), scene: fn()) {
  scenarios.run(main, settings: settings().map(it => it[..]), beside: service, scene)
}

fn settings() -> List<Text> {
  [
    "ADMIN_EMAIL=admin@example.com",
    "ADMIN_PASSWORD=a-password",
    "SMTP={scenarios.mail_relay_address("smtp")}",
    "MAIL_FROM=app@example.com",
    "SITE_URL=https://app.example",
  ]
}

// What the first release saved of a call in which topic A wants two talks. Ann waits on it with
// "Forms" and is disabled, and Bo waits on it with a title of just U+200E.
pub const old_data: [(Str, [u8])] = [("data/state.1", old_journal), ("data/state.end", old_end)]

const old_journal: [u8] = embed "../test/first_release/state.1"
const old_end: [u8] = embed "../test/first_release/state.end"

test "the public and the chairs see the same lifelike call" with scenarios, test_tabs {
  play(() => {
    fill_harbor_conf()
    (public, program) = (open_tab("/"), signed_in("ines").open_tab("/program"))
    legend: List<Text> = ["2 accepted", "5 with a speaker waiting", "8 missing"]
    expect public.texts(css(".legend li")) == legend and program.texts(css(".legend li")) == legend
    expect public.texts(css(".room b")) == ["5", "3", "1"]
    expect public.texts(css(".covered h3")) == ["Machine learning", "Opening keynote"]
    expect public.is_visible("3 wanted · 1 accepted · 2 speakers waiting")
    expect program.texts(css(".talks small")) == [
      "Hana Sato", "Chen Wei · rated 5.0", "Amara Okafor · rated 4.0", "Bruno Silva · rated 4.0",
      "Farah Khan · rated 4.0", "Erik Lund · rated 3.0", "Dalia Haddad · rated 5.0",
    ]
  })
}

test "no screen has to be scrolled sideways, whatever people have written"
    with scenarios, test_tabs {
  set_time_limit(3m)
  word = each("WWWW ", "WWWWW")
  play(() => {
    (chair, ann) = (signed_in("admin"), joined("w".repeat(60)))
    profile = Profile { name: UserName(word.repeat(20)), biography: Paragraph(word.repeat(200)) }
    set_profile(ann, profile)
    pitch = Pitch {
      topic_id: add_topic(chair, TopicName(word.repeat(12)), 3),
      title: Title(word.repeat(24)),
      abstract: Abstract(word.repeat(600)),
    }

    ids = List.filled_by(2, _ => ann.send(Server.proposals.submit(pitch)))
    expect_to_fit(ann, ["/", "/proposals", "/proposals/new", "/account"])
    expect_to_fit(chair, ["/review", "/review/{ids[0]}", "/program", "/setup", "/people"])

    // A talk that was edited out of the draft has two badges and a button.
    chair.send(drafting_of(chair, ids[1]))
    change_to(ann, ids[1], Pitch { ..pitch, abstract: "Shorter." })
    expect_to_fit(chair, ["/review", "/review/{ids[0]}", "/review/{ids[1]}", "/program"])

    // A talk whose speaker is disabled has two badges.
    chair.send(deciding(ann, ids[0], :accepted))
    disable(chair, "w".repeat(60))
    expect_to_fit(chair, ["/review", "/review/{ids[0]}", "/review/{ids[1]}", "/program"])
  })
}

fn expect_to_fit(person: TestClient, addresses: [Text]) {
  tab = person.open_tab("/")
  var too_wide = List<(Text, Int)>()
  for address in addresses {
    tab.visit(address)
    for width in [390, 1024, 1280] {
      tab.resize(width, 800)
      sticks_out = tab.bounding_boxes(css("main, td")).any(it => it.x + it.width > F64(width))
      if sticks_out or tab.overflows_horizontally(css("html")) { too_wide.push((address, width)) }
    }
  }

  expect too_wide == []
}
