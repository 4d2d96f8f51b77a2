test "a motion that's neither a merger nor a revival, or is both, can't be read" {
  merger = `"first":1,"second":2,"terms":{}`
  revival = `"revival":{"club":8,"plan":{"revived":{"founder":"ringers","matter":"night"}}}`
  for (fields, is_readable) in [
    ("{merger}", true),
    ("{revival}", true),
    ("", false),
    ("\"first\":1,\"second\":2", false),
    ("{merger},{revival}", false),
  ] {
    text = `{"seed":11,"motions":[{` + fields + `}]}`
    expect (json.try_decode<Save>(text) is not none) == is_readable
  }
}
