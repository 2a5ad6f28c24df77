import ./patterns { pattern_of }

fn found(name: Str) -> Text {
  stamps_in(name).map(it => "{it.first.value}/{it.second.value}/{it.third.value}").join(" ")
}

test "a date is three numbers with one separator" {
  expect found(each("03-04-11", "3.4.11", "03.04.11.csv", "a_03_04_11.JPG", "a 3 4 11 b"))
    == "3/4/11"
  expect found(each("St.Ives 03-04-11", "piège03-04-11é.txt")) == "3/4/11"
  expect found("2011-04-03.csv") == "2011/4/3"
  expect found(
    each("", ".", "notes.txt", "03-04", "03-04_11", "1.2.3", "103-04-11", "03-2011-04", "3.4. 11")
  ) == ""
}

test "a trap's number or a counter isn't part of the date" {
  expect found(
    each(
      "trap7_03-04-11",
      "trap7-03-04-11",
      "trap-7_03_04_11",
      "cam_1_2_03-04-11",
      "03_04_11_0012",
      "03-04-11 (12)",
      "03_04_11_10-30",
      "03-04-11-10h30",
    )
  ) == "3/4/11"
  expect found("2011-04-03-12-30") == "2011/4/3"
}

test "a time of day after a date isn't a second date" {
  expect found(
    each("03-04-11_10-11-12", "03-04-11-10-11-12", "03-04-11T10.11.12", "03-04-11 at 9.11.12")
  ) == "3/4/11"
}

test "a time is only passed over between a day and its year" {
  expect found(each("Apr 3 10:30:00 +03 2011", "Apr 3 10:30:00 -03 2011")) == "4/3/2011"
  expect found("03APR11:10:30:00_2015").starts_with("3/4/11")
  expect found("21 Sept 17 - 07:33:41_1999") == "21/9/17 9/17/1999"
  expect found(each("Apr 3 10:30:00.2011", "Apr 3 10:30:00-2011", "Apr 3 10:30+2011")) == "4/3/2011"
  expect found("Apr 3 10:30-4 May 2011") == "4/5/2011"
  expect found("Jan 4 10:30 25-04-2011").ends_with("25/4/2011")
}

test "one name may need several rewrites" {
  expect found("Apr 25th-26th 2011") == "4/26/2011"
  expect found("4th of April 10:30 2011") == "4/4/2011"
}

test "only an hour after a space is kept out of a date" {
  expect found(each("3 Apr 11:10:30", "Apr 3, 11:10", "3 4 11:10", "Apr 3 24:00")) == ""
  expect found(each("3_Apr_11:10", "3-Apr-11:10:30:15", "3 Apr 11:1")).starts_with("3/4/11")
  expect found("3 Apr 99:10:30").starts_with("3/4/99")
  expect pattern_of("25 04 11 10:30:15", :wording) == "NN NN NN"
}

test "where the date could be in several places, each is kept" {
  expect found("trap_07_03_04_11") == "7/3/4 3/4/11"
  expect found("trap_07_03_04_11_10_30_00") == "7/3/4 3/4/11"
  expect found("03-04-11 to 10-04-11") == "3/4/11 10/4/11"
}

test "a four-digit year may end one date or begin another" {
  expect found(
    each("trap_2_14_2011_04_03", "trap_2_14_2011_04_03_01", "trap_2_14_2011_04_03_10_30_00")
  ) == "2/14/2011 2011/4/3"
  expect pattern_of("trap_2_14_2011_04_03", :wording) == "trap NN_NN_YYYY? YYYY_NN_NN"

  // This is written just as a date and its time of day are.
  expect found("trap_2_14_2011-04-03") == "2/14/2011 2011/4/3"

  // Here the punctuation shows which.
  expect found(each("2-14-2011_04_03", "2-14-2011_04_03_01")) == "2/14/2011"
}

// Each of these kinds of name once lost its date.
test "a date survives what's tied to it, and a counter that could be a year" {
  expect found(each("trap_7_03_04_11b", "trap_7_03_04_11-2", "trap_7_03_04_11T10:30"))
    == "7/3/4 3/4/11"
  expect found(each("IMG_2011_03_04_11", "trap2011-03-04-11")) == "2011/3/4 3/4/11"
  expect found("fox2011-04-03-12-30").starts_with("2011/4/3 ")
  expect found(each("25_04_2011-10-30-00", "fox25_04_2011_10_30_00")) == "25/4/2011 2011/10/30"
  expect found("25_04_2011-14-30") == "25/4/2011 2011/14/30"
  expect found("53-1999_11_24_1810") == "1999/11/24 11/24/1810"
  expect found("14_Jan_06.15.32.49") == "14/1/6"
  expect found("t_2_14_03_04_11_5").contains("3/4/11")
  expect found("Apr032011") == "4/3/2011"
}

test "a date may be six or eight digits" {
  expect found(each("030411.csv", "t7_030411_101112", "030411T101112")) == "3/4/11"
  expect found(each("IMG_20110403_101112.jpg", "20110403 10-11-12")) == "2011/4/3"
  expect found("290200") == "29/2/0"
  expect found("20112011") == "20/11/2011"
  expect found(each("000403", "IMG_010101", "139999", "20111340", "0304110", "abcdeé", "abcdefgh"))
    == ""
  expect found("SN120312_03-04-11") == "12/3/12 3/4/11"
}

test "fourteen digits are only a date if they're a real day and time, with the year first" {
  expect found(each("20120229235959", "20120229000000")) == "2012/2/29"
  expect found(
    each(
      "20110229103000",
      "20111303103000",
      "20110403240000",
      "20110403106000",
      "20110403103060",
      "03042011103000",
      "17990403103000",
      "2011040310300",
      "201104031030000",
    )
  ) == ""
}

test "a month may be named" {
  expect found(each("3 Apr 11", "03APR11", "trap7_3. avril 11", "03-Apr-11_12")) == "3/4/11"
  expect found("März 4, 2011.txt") == "3/4/2011"
  expect found("May_03-04-11") == "3/4/11"
  expect found(each("3 fox 11", "April 2011", "3 4 Apr", "Apr May 11", "3 set 11", "3 out 11"))
    == ""
}

test "only two rising days between a month and a year are a range" {
  expect found(each("Apr 26-26 2011", "Apr 26-26")) == "4/26/26"
  expect found(each("Apr-25-26 2011", "Apr 25_26 2011", "Apr 25-26 11 (2)", "Apr 25-26 1030"))
    .starts_with("4/25/26")
  expect found("Apr 24-26 11") == "4/24/26"
  expect found("Apr 25-26 1") == "4/25/26"
  expect found("Apr 26-25 2011") == "4/26/25"
  expect found("Apr 25-99 2011") == "4/25/99"
  expect found("Apr 00-11 2011") == "4/0/11"
  expect found("Apr 25-26-2011") == "4/26/2011"
  expect found("Apr 25-26 2011 to May 2-3 2011").ends_with("5/3/2011")
}

test "three numbers that are a real date aren't lost to a month's name before them" {
  expect found(each("Jan 03-04-2011", "Jan_03-04-2011")) == "3/4/2011"
  expect found("Jan03-04-2011") == "1/3/4 3/4/2011"
  expect found("May 03-14-2011") == "3/14/2011"
}

test "letters are only an ordinal's ending beside a month's name" {
  expect found(each("trap3e 03-04-11", "03-04-11 2nd", "03Apr11e", "03Apr11TH", "03Apr11e_01"))
    == "3/4/11"
  expect found(each("Dejan03-04-11", "7Dejan03-04-11", "StMay03-04-11")) == "3/4/11"
  expect found(each("trap 7 abril de 2011", "3rd 4th 2011", "3 fox of April 2011")) == ""
  expect stamps_in("03Apr11TH")[0].third.form is :two_digits
  expect pattern_of("t7 1st of May 2011", :wording) == pattern_of("t7 12 May 2011", :wording)
}

table Piece | text: Str {
  one       | "3"
  two       | "04"
  year      | "2011"
  long      | "99999999999999999999"
  dash      | "-"
  dot       | "."
  word      | "T"
  accent    | "é"
}

test "a date at the start is found whatever follows it" (pieces: List<Piece>, rest: Text) {
  name = "25-04-2011 {pieces.map(piece => piece.text).join("")}{rest}"
  expect found(name).starts_with("25/4/2011")
  expect pattern_of(name, :wording).starts_with("NN-NN-YYYY")
}
