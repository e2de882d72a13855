import web

fn fields_of(link: Href) -> Map<Text, Text> { Map.of(web.query_pairs("{link}"), pair => pair) }

test "any portrait's link reads back as the same portrait and name, with nothing filled in" (
  portrait: Portrait,
  name: Text,
) {
  fields = fields_of(link_to(portrait, name))
  expect linked_portrait(field => fields.get(field) else "") == portrait
  expect fields.get("name") == name and filled_in(field => fields.get(field)) == []
}

test names_each_gene {
  "oY-bb-dd-Aa-mcmc-Spsp-Ss-ww-ll"    => true
  "ll-ww-Ss-Spsp-mcmc-Aa-dd-bb-oY"    => true
  "oY-bb-dd-Aa-mcmc-Spsp-Ss-ww"       => false
  "oY-bb-dd-Aa-mcmc-Spsp-Ss-ww-ww"    => false
  "oY-bb-dd-Aa-mcmc-Spsp-Ss-ww-ll-LL" => false
  ""                                  => false
}
