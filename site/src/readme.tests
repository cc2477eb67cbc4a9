// The examples in README.md, which have to run as they're shown.
import test_tabs { css }
import ./views/steps { copied_code, pasting, use_catalog }

with test_tabs

const design = """
  .sign-up \{
    background: #2563eb;
    color: white;
    height: 40px;
    padding: 0 16px;
    border-radius: 10px;
  }
  .sign-up:hover \{ background: #1e40af; }
  """

const shop = """
  family Shop
  component Buy
    option tone solid quiet
    option size regular small
    ban tone=quiet size=small because It's too easy to miss.
    shared brand:#2563eb
    style height:40 padding:16 radius:4 weight:600 hover_fill:shade
    style ring_color:$brand ring_width:2 ring_offset:2
    style tone=solid fill:$brand ink:white
    style tone=quiet ink:$brand
    style size=small height:32
    uses 12 tone=solid size=regular
  component OldBuy extends Buy retired
    option tone solid
    option size regular
    style radius:10
  """

test "the design's CSS gives the verdict and the code to copy" {
  tab = pasting(design)
  tab.click("Use it")
  expect tab.texts(css(".verdict .words > *")) == [
    "You very nearly have this button.",
    "Use Atlas's Button primary medium rounded. It matches exactly with 2 overrides.",
  ]
  tab.click("Button primary medium rounded")
  expect copied_code(tab, "Markup") == """
    <Button variant="primary" size="medium" shape="rounded" class="adjusted-9364268755">
      Create account
    </Button>
    """
  expect copied_code(tab, "CSS") == """
    .adjusted-9364268755 \{
      border-radius: 10px !important;
    }

    .adjusted-9364268755:hover:not(:disabled) \{
      background-color: #1e40af !important;
    }
    """
}

test "the small catalog gives its verdict for that design" {
  tab = pasting(design)
  tab.click("Use it")
  use_catalog(tab, shop)
  expect tab.texts(css(".result h3"))
    == ["OldBuy", "Buy solid regular", "Buy solid small", "Buy quiet regular"]
  expect tab.texts(css(".result .difference strong"))[..2] == ["Looks the same", "5 points off"]
  expect tab.texts(css(".verdict .words > *")) == [
    "You very nearly have this button.",
    "Use Shop's Buy solid regular. It matches exactly with 2 overrides.",
    "OldBuy looks closer, but it's retired.",
  ]
}
