import test_tabs { css }
import server/scenarios
import ./account { signed_in }
import ./main { play }
import ./scenes { fill_small_call }

test "the chairs see a speaker's profile beside that speaker's proposals"
    with scenarios, test_tabs {
  play(() => {
    fill_small_call()
    ann = signed_in("ann").open_tab("/proposals")
    ann.click("Add a few lines about yourself")
    ann.type("Your name", "Ann Lee")
    ann.type("About you", "I build forms.")
    ann.click("Save profile")

    chair = signed_in("admin").open_tab("/review")
    chair.click("Forms")
    expect chair.texts(css(".speaker h2, .speaker .prose")) == ["Ann Lee", "I build forms."]
    chair.back()
    chair.click("Fonts")
    expect chair.texts(css(".speaker h2, .speaker .prose")) == ["bo"]
  })
}
