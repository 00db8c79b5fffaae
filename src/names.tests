test "names match whatever their case, width or spacing" {
  expect key("ﾗｰﾒﾝ") == key("ラーメン") and key("Ｄｒｕｇ　Store") == key("drugstore")
  expect key("ramen") != key("soba")
}
