// Scenes run the real main on a simulated network, disk and clock.
import test_tabs { css, open_tab }
import server/scenarios
import ./account { signed_in }
import ./harbor_conf { fill_harbor_conf }

// Starts the server and runs a scene. Put any settings that the server needs here, as in "LIMIT=5".
pub fn play(scene: fn()) {
  settings: [Str] = [
    "ADMIN_EMAIL=admin@example.com",
    "ADMIN_PASSWORD=a-password",
    "SMTP={scenarios.mail_relay_address("smtp")}",
    "MAIL_FROM=app@example.com",
    "SITE_URL=https://app.example",
  ]

  scenarios.run(main, settings: settings, scene)
}

test "the public and the chairs see the same lifelike call" with scenarios, test_tabs {
  play(() => {
    fill_harbor_conf()
    (public, program) = (open_tab("/"), signed_in("ines").open_tab("/program"))
    legend: List<Text> = ["2 accepted", "5 with a speaker waiting", "8 missing"]
    expect public.texts(css(".legend li")) == legend and program.texts(css(".legend li")) == legend
    expect public.texts(css(".room b")) == ["5", "3", "1"]
    expect public.texts(css(".covered h3")) == ["Machine learning", "Opening keynote"]
    expect public.is_visible("3 wanted · 1 accepted · 2 speakers waiting")
    expect program.texts(css(".talks small")) == [
      "Hana Sato", "Chen Wei · rated 5.0", "Amara Okafor · rated 4.0", "Bruno Silva · rated 4.0",
      "Farah Khan · rated 4.0", "Erik Lund · rated 3.0", "Dalia Haddad · rated 5.0",
    ]
  })
}
