import test_tabs { css }
import server/scenarios
import ./main { play }
import ./people { invited }

test "a chemist adds a test, is told of mistakes, and changes its limit" with scenarios, test_tabs {
  play(() => {
    mei = invited("mei", :chemist).0
    _ = mei.send(Server.methods.add(MethodDetails {
      name: "Nitrate",
      volume: 100,
      max_age_hours: 48,
      unit: "mg/L",
    }))

    tab = mei.open_tab("/tests")
    tab.click("Add a test")
    tab.type("Name", "nitrate")
    tab.type("Volume needed (mL)", "0")
    tab.type("Maximum sample age (hours)", "168")
    tab.click("Save")
    expect tab.is_visible("Enter a whole number of mL, from 1 to 50,000.")
    tab.type("Volume needed (mL)", "1000")
    tab.click("Save")
    expect tab.is_visible("There's already a test with that name.")
    tab.type("Name", "NDMA")
    tab.type("Result unit", "ng/L")
    tab.click("Save")

    tab.click("Edit Nitrate")
    tab.type("Maximum sample age (hours)", "24")
    tab.click("Save")
    expect tab.texts(css("tbody td")).filter(text => text != "")
      == ["NDMA", "1,000 mL", "7 days", "ng/L", "Nitrate", "100 mL", "24 hours", "mg/L"]
  })
}
