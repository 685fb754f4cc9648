// Makes some quotations from one passage, and then checks some that other people made.
import quotetrim { Style, Substitution, check, quote, span_of, spans_of }

const source = """
  After a long debate, the council voted, by a narrow margin, to close the bridge. The mayor called
  it "a sad but necessary step." But she did not rule out a ferry.
  """

fn print_quotation(phrases: [Str], substitutions: [Substitution], style: Style) {
  quotation = quote(source, spans_of(source, phrases), substitutions, style)
  Console.print(quotation.text)
  for warning in quotation.warnings { Console.print("  warning: {warning}") }
}

fn print_verdict(quotation: Str) {
  Console.print(quotation)
  match check(source, quotation) {
    :unfaithful(fault) => Console.print("  unfaithful: {fault}")
    :faithful(found) => {
      for change in found.changes {
        Console.print("  {change.kind.name}: “{change.span.text_in(source)}” → “{change.text}”")
      }

      for warning in found.warnings { Console.print("  warning: {warning}") }
    }
  }
}

fn main() {
  american = Style { opening: :capital, ending: :full_stop }
  british = Style { ..american, marks: :single, ellipsis: :bracketed, periods_inside: false }
  closure = Substitution { span: span_of(source, "it"), text: "the closure" }
  for style in [american, british] {
    print_quotation(["the council voted", "to close the bridge"], [], style)
    print_quotation(["The mayor called", `it "a`, "necessary step"], [closure], style)
  }

  print_quotation(["she did", "rule out a ferry"], [], american)

  Console.print("")
  print_verdict("“[T]he council voted ... to close [it].”")
  print_verdict("“she did . . . rule out a ferry”")
  print_verdict("“the council voted to close the bridge”")
}
