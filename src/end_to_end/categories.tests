// Which spellings of a category compete, and which are refused.
import server/scenarios { run_command }
import ../main { MallFolder, files_in, refusal, two_screens, with_mall }

test "a character that can't be seen doesn't stop shops from competing" with scenarios {
  shops: List<Text> = ["Menya,ramen", "Tora,ramen\u{200b}"]
  with_mall(MallFolder { ..two_screens, shops, notices: [] }, () => {
    expect run_command("preview mall").stdout
      .contains("B2, Tora (ramen): gate would have too few other clips")
  })
}

test "a category in hiragana competes with the same one in katakana" with scenarios {
  shops: List<Text> = ["Menya,らーめん", "Tora,{each("ラーメン", "ﾗｰﾒﾝ")}"]
  with_mall(MallFolder { ..two_screens, shops, notices: [] }, () => {
    result = run_command("prepare mall out")
    expect files_in("out/screens") == ["gate/001_menya.mp4=menya"] and result.exit_code == 1
    expect result.stdout.contains(
      "B2, Tora (らーめん): gate would have too few other clips to keep the らーめん shops apart"
    )
  })
}

test "coffee and coffee/bakery are refused, and don't play side by side" with scenarios {
  shops: List<Text> = ["Menya,coffee", "Tora,coffee/bakery"]
  with_mall(MallFolder { ..two_screens, shops, notices: [] }, () => {
    result = run_command(each("prepare mall out", "preview mall"))
    expect files_in("out/screens") == []
    expect result == refusal(`shops.csv line 3: category "coffee/bakery" overlaps "coffee"`)
  })
}
