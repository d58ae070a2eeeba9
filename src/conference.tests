import test_tabs
import time
import server/scenarios { TestClient, kill, start }
import ./account { signed_in }
import ./main { play }

test "the details that a chair saves last through a restart" with scenarios, test_tabs {
  play(() => {
    chair = signed_in("admin")
    tab = chair.open_tab("/setup")
    tab.type("Name", "Harbor Conf")
    tab.type("Where and when", "Oslo, in May")
    tab.type("Deadline", "2027-04-01T17:00")
    tab.click("Save details")
    expect tab.is_visible("The details are saved.")

    kill()
    start([])
    saved = chair.send(Server.conference.details())
    expect saved.name == "Harbor Conf" and saved.venue == "Oslo, in May"
    expect saved.deadline == time.parse("2027-04-01T17:00:00Z")
  })
}
