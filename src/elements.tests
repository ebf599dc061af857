fn named(namespace: Str, local: Str) -> Name { Name { namespace, local } }

test "a prefix means its innermost namespace, and the default one is only for elements" {
  root = parse(`<a p:x = "1" y='2' xmlns='d' xmlns:p='1'><p:b xmlns:p='2'></p:b ><p:c/></a>`)
  expect root == Element {
    name: named("d", "a"),
    attributes: Map.of_pairs([(named("1", "x"), "1"), (named("", "y"), "2")]),
    children: [Element { name: named("2", "b") }, Element { name: named("1", "c") }],
  }

  expect parse("<a><b xmlns:p='1'/><p:c/></a>") fails :unknown_prefix
}

test "references are expanded once, and not in CDATA" {
  root = parse(`<a b='">&apos;'>&amp;lt;&lt;&gt;&quot;&#233;&#x1F600;<![CDATA[&amp;<]]></a>`)
  expect root.text == `&lt;<>"é😀&amp;<` and root.attributes.values() == [`">'`]

  reference = each("& b", "&nbsp;", "&#0;", "&#xD800;", "&#x110000;", "&#99999999999999999999;")
  expect parse("<a>{reference}</a>") fails :bad_reference
}

test "comments and processing instructions are skipped" {
  expect parse("\u{feff}<?xml version='1.0'?>\n<!-- <b> --><a>x<!-- < -->y<?z <?></a> <?end?>\n")
    == Element { name: named("", "a"), text: "xy" }
}

test "XML that isn't well-formed is refused" {
  expect parse(
    each(
      "<a></b>",
      "<a/><b/>",
      "x<a/>",
      "<a b=1/>",
      "<a b='<'/>",
      "<a b='1' b='1'/>",
      "<a xmlns:p='1' xmlns:q='1' p:b='1' q:b='2'/>",
      "<a>\0</a>",
      "<!DOCTYPE a><a/>",
    )
  ) fails :bad_markup
  expect parse(each("", "<a", "<a b='", "<a>", "<a><!--", "<a></a")) fails :cut_off
  expect parse("<a>".repeat(100_000)) fails :too_deep
}
