// The practice that README.md walks through, step by step, so that it keeps running as shown.
import test_tabs { BrowserTab, css, open_tab }
import server/scenarios { wait }
import ./account { sign_in_by_form }
import ./main { play }

with scenarios, test_tabs

fn post_session(tab: BrowserTab, name: Str, starts: Str) {
  tab.click("Sessions")
  tab.click("Post a session")
  tab.type("Name", name)
  tab.type("Music starts", starts)
  tab.type("Minutes for music", "10")
  tab.click("Post")
}

fn request_turns(tab: BrowserTab, pairs: [Str]) {
  for pair in pairs {
    wait(1s)
    tab.click("Request a turn")
    tab.type("Pair", pair)
    tab.type("Length (min:sec)", "3:00")
    tab.click("Add to the list")
  }
}

// The running order's times, names and labels, and the line.
fn running_order(tab: BrowserTab) -> Text {
  tab.texts(css(".wide .when, .wide .name > *, .wide .line")).join(", ")
}

test "a new coach runs the practice in README.md" {
  play(() => {
    tab = open_tab("/")
    sign_in_by_form(tab, "admin", "a-password")
    tab.click("Pairs")
    for name in ["Ann & Al", "Bo & Bea", "Cy & Cat", "Di & Dev"] {
      wait(1s)
      tab.click("Add a pair")
      tab.type("Name on the list", name)
      tab.click("Add pair")
    }

    post_session(tab, "First practice", "2027-03-02T09:00")
    request_turns(tab, ["Ann & Al", "Ann & Al", "Bo & Bea", "Cy & Cat", "Di & Dev"])
    expect running_order(tab)
      == "9:00 AM, Ann & Al, 9:03 AM, Bo & Bea, 9:06 AM, Cy & Cat, Time runs out at 9:10 AM, "
        + "–, Di & Dev, –, Ann & Al, Second turn"

    tab.click("Start now")
    tab.click("Start")
    for button in [
      "Played: Ann & Al, turn 1",
      "Played: Bo & Bea, turn 1",
      "Passed: Cy & Cat, turn 1",
    ] {
      wait(5s)
      tab.click(button)
    }

    expect tab.texts(css(".above strong")) == ["Di & Dev"]
    tab.click("Finish")
    expect tab.has_text(css("dialog"), "2 turns will be carried")
    tab.click("Finish it")

    post_session(tab, "Second practice", "2027-03-02T09:00")
    request_turns(tab, ["Cy & Cat", "Bo & Bea"])
    expect running_order(tab)
      == "9:00 AM, Di & Dev, Left unplayed last time, 9:03 AM, Ann & Al, Carried over, "
        + "9:06 AM, Bo & Bea, Time runs out at 9:10 AM, –, Cy & Cat"
  })
}
