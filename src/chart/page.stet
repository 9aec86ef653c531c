// The whole chart: its panels, one above another, in an SVG file.
import markup
import unicode
import /src/boards { Board }
import /src/predictions { Forecast }
import /src/setups { Setup }
import /src/units { number_text }
import /src/wording
import ./curves
import ./drawing { Panel, box, label, margin, page_width, plot_left, plot_right, px }
import ./gauges
import ./phases

const style: Html = embed "style.html"

// Breaks a sentence into lines that fit beside the left column.
fn wrapped(sentence: Str) -> List<Text> {
  var lines = List<Text>()
  for word in unicode.words(sentence) {
    if lines.last() is some(last)
        and drawing.text_width("{last} {word}") <= plot_right - plot_left {
      lines[lines.size - 1].add(" {word}")
    } else {
      lines.push(drawing.shorten(word, plot_right - plot_left))
    }
  }

  lines
}

fn paragraphs(sentences: [Text]) -> Panel {
  var parts = List<Html>(), y = 0.0
  for text_line in sentences.flat_map(sentence => wrapped(sentence)) {
    y += 18.0
    parts.push(label(plot_left, y, "", text_line))
  }

  Panel { body: Html.join(parts), height: y + 16.0 }
}

fn conditions(board: Board) -> Text {
  Setup { oven, solder, .. } = board.setup
  facts: List<Text> = [
    oven.name,
    "belt at {number_text(oven.belt_cm_per_min)} cm/min",
    solder.name,
    "rates over {number_text(solder.warming.span_s)} s",
  ]

  "Oven profile: {facts.filter(fact => not fact.is_empty()).join(", ")}."
}

fn heading(board: Board) -> Panel {
  var sentences = List<Text>()
  if wording.tightest_sentence(board) is some(tightest) { sentences.push(tightest) }
  if wording.loose_names(board) is some(names) { sentences.push(names) }
  sentences.push(conditions(board))
  details = paragraphs(sentences)
  body = Html.join([
    box(margin, 24.0, plot_left - 24.0, 80.0, if board.passes() { "passed" } else { "failed" }),
    label(plot_left / 2.0, 61.0, "verdict middle", wording.verdict(board)),
    label(plot_left, 39.0, "title", wording.reason(board)),
    lowered(details, 42.0),
  ])

  Panel { body, height: max(details.height + 42.0, 100.0) }
}

// This has a strip of its own, so that it can't be taken for what was measured.
fn prediction(forecast: Forecast?) -> Panel {
  sentences: List<Text> = match forecast {
    none => return Panel { body: "", height: 0.0 }
    some(:withheld(obstacle)) => [wording.no_prediction(obstacle)]
    some(:predicted(board)) => {
      var outcome = wording.verdict_sentence(board, wording.predicted_verdict(board))
      if wording.tightest_sentence(board) is some(tightest) { outcome.add(" {tightest}") }
      [wording.predicted_settings(board.setup.oven), outcome]
    }
  }

  details = paragraphs(sentences)
  body = Html.join([
    box(margin, 0.0, plot_right, details.height - 6.0, "zone"),
    label(plot_left / 2.0, 18.0, "middle bold", "Next run"),
    details.body,
  ])

  Panel { body, height: details.height + 8.0 }
}

fn lowered(panel: Panel, by_pixels: F64) -> Html {
  "<g transform='translate(0 {px(by_pixels)})'>\n{panel.body}</g>\n"
}

pub fn svg(board: Board, forecast: Forecast? = none) -> Text {
  notes = paragraphs(board.probes.flat_map(wording.notes))
  predicted = if forecast is some(:predicted(run)) { run } else { none }
  var parts = List<Html>(), height = 0.0
  for panel in [
    heading(board),
    prediction(forecast),
    curves.panel(board, predicted),
    phases.panel(board, has_prediction: predicted is not none),
    gauges.panel(board, predicted),
    notes,
  ] {
    parts.push(lowered(panel, height))
    height += panel.height
  }

  page: Html = """
    <svg xmlns='http://www.w3.org/2000/svg' width='{px(page_width)}' height='{px(height)}' viewBox='0 0 {px(page_width)} {px(height)}' role='img'>
    <title>{wording.verdict_sentence(board, wording.verdict(board))}</title>
    {style}{box(0.0, 0.0, page_width, height, "paper")}{parts}</svg>

    """
  page.xml()
}
