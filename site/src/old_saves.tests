// What the page saved when its whole menu was one text. It's written out by hand, since players
// still have it, whatever becomes of the types.

pub fn old_dish(score: Int, table: Int = 8) -> Text {
  `{"plating":{"dish":"beef","splashes":[{"sauce":"beetroot","strokes":[{"dabs":[`
    + `{"at":{"x":0,"y":-90},"radius":20}]}]}]},"score":`
    + "{score},\"table_number\":{table},\"critic\":\"Critic {table}\",\"quote\":\"Incorrect.\"}"
}

pub const damaged_dish = `{"score":"high"}`

// The newest dish is first.
pub fn old_menu(dishes: [Text]) -> Text { `{"listings":[` + dishes.join(",") + "]}" }

// A season as it was saved before reviews told of going backward. Its two plates earned 37 and 25,
// of which 12 and 0 were for balance.
pub const old_season = `1210460893 {"id":"spring","sittings":[{"table_number":8,"plates":[`
  + `{"docket":{"id":"p0","time":0},"plating":{"dish":"beef","splashes":[{"sauce":"beetroot",`
  + `"strokes":[{"dabs":[{"at":{"x":0,"y":-70},"radius":20}]}]}]}},`
  + `{"docket":{"id":"p1","time":1},"plating":{"dish":"beef","splashes":[{"sauce":"beetroot",`
  + `"strokes":[{"dabs":[{"at":{"x":0,"y":-90},"radius":20}]}]}]}}]}],"is_ended":false}`
