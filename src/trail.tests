import test_tabs { BrowserTab, css, open_tab }
import server/scenarios
import ./entries
import ./main { play }
import ./village { gully, village }

with scenarios

// Each arrow that matches, as the grid rows that it spans.
fn arrows(tab: BrowserTab, selector: Str) -> List<Text> {
  var spans = List<Text>()
  for child in 1..=tab.count(css(".trail > *")) {
    target = css("{selector}:nth-child({child})")
    if tab.count(target) == 0 { continue }
    style = tab.attribute(target, "style") else ""
    spans.push(style.bytes.filter(byte => byte.is_digit()).utf8_lossy())
  }

  spans
}

test "a circle is drawn as one, apart from the body that only points into it" with test_tabs {
  play(() => {
    _ = village()
    tab = open_tab("/things/2", browser: "resident")
    expect tab.texts(css(".stop strong")) == [
      "Hiram's Housing Trust",
      "Barset County Council",
      "Wessex Vale Water",
      "Silverbridge District Council",
    ]
    expect tab.texts(css(".stop p"))[1] == "Ask Wessex Vale Water · 20 November 2026"
    expect tab.texts(css(".stop:not(.in-circle) strong")) == ["Hiram's Housing Trust"]
    expect arrows(tab, ".down") == ["12", "23", "34"] and arrows(tab, ".up") == ["24"]
    expect arrows(tab, ".arrow.in-circle") == ["23", "34", "24"]
  })
}

test "each body is drawn once, with only its latest reply" with test_tabs {
  play(() => {
    _ = village()
    tab = open_tab("/things/1", browser: "resident")
    expect tab.texts(css(".stop p"))
      == ["Ask Barset County Council · 3 November 2026", "It's our job · 8 December 2026"]
    tab.visit("/things/4")
    expect tab.texts(css(".silent > *")) == ["Silverbridge District Council", "Not asked yet"]
    tab.visit("/things/5")
    expect tab.texts(css(".stop p"))[0] == "Asked on 18 January 2027, and hasn't replied since"
  })
}

test "a body whose only entry is struck isn't drawn" with test_tabs {
  play(() => {
    (_, bo) = village()
    bo.send(Server.entries.strike(gully, 3, ""))
    tab = open_tab("/things/2", browser: "resident")
    expect tab.count(css(".stop")) == 3 and not tab.screen().contains("Hiram")
  })
}
