// The lab reads the Korean page, where a slip in the catalog could turn a warning into its
// opposite.
import json
import messages
import test_tabs { BrowserTab, css }
import ./helpers { choose, open_with }
import ./rules/logbook { Logbook }
import ./rules/samples {
  add_daily, busy_day_log, cleaned_log, day, domed, june_log, june_run_log, kept_log, march_log,
  morning_of, recovered_log, settled_wafers, shifted_log, wafer_m, wafer_of, wafer_t, with_wafers,
}
import ./rules/transfer
import ./rules/wafer { Nm, Wafer }

with test_tabs

fn open_in_korean(log: Logbook) -> BrowserTab {
  tab = open_with(log)
  tab.visit("/index.ko.html?lang=ko")
  tab
}

fn log_wafer(tab: BrowserTab, readings: [Str]) {
  tab.click("웨이퍼 기록")
  for i, spot in ["중앙", "위", "오른쪽", "아래", "왼쪽"] { tab.type(spot, readings[i]) }
  tab.click("웨이퍼 저장")
}

// The wafers are numbered from #11, and are judged by 100 ± 2.66 and 2.2 ± 1.06.
fn expect_warning(averages: [Nm], name: Str, first: Int, evidence: Str) {
  tab = open_in_korean(with_wafers(march_log(), averages.map(average => wafer_of(average))))
  last = 10 + averages.size
  expect tab.texts(css(".heading strong")) == [name]
  expect tab.texts(css(".heading small"))
    == ["#{first}–{last} · 2021. 3. {first}. – 2021. 3. {last}."]
  expect tab.texts(css(".evidence > p")) == [evidence]
  expect tab.texts(css(".culprit")) == List.filled_by(last - first + 1, i => {
    "#{first + i} · 2021. 3. {first + i}. {averages[first + i - 11]}"
  })
}

test "outliers are named in Korean, with their wafers and the limit that they passed" {
  expect_warning(
    [102.66, 102.67, 104],
    "평균: 상한 이탈",
    12,
    "웨이퍼 2장이 관리 상한 102.66 nm보다 높습니다.",
  )
  expect_warning(
    [97.34, 97.33, 96],
    "평균: 하한 이탈",
    12,
    "웨이퍼 2장이 관리 하한 97.34 nm보다 낮습니다.",
  )
}

test "several outliers say in Korean which wafer's figures are shown" {
  tab = open_in_korean(with_wafers(march_log(), [wafer_of(110), wafer_of(104)]))
  expect tab.texts(css(".shift")) == ["중앙 +4.00 nm", "가장자리 +4.00 nm"]
  expect tab.has_text(
    css(".movement"),
    "이 중 마지막 웨이퍼(#12) 한 장의 안정 구간 대비 변화량입니다.",
  )
}

test "runs are named in Korean, with their wafers and the middle line" {
  expect_warning(
    [100, 101, 102, 101, 102, 101, 102, 101, 102],
    "평균: 중심선 위 긴 런",
    12,
    "웨이퍼 8장이 연속으로 중심선 100.00 nm보다 높습니다.",
  )
  expect_warning(
    [100, 99, 98, 99, 98, 99, 98, 99, 98, 99],
    "평균: 중심선 아래 긴 런",
    12,
    "웨이퍼 9장이 연속으로 중심선 100.00 nm보다 낮습니다.",
  )
}

test "a climb and a fall are named in Korean, with their wafers" {
  expect_warning(
    [97.5, 98.5, 99.5, 100.5, 101.5, 102.5],
    "평균: 연속 상승",
    11,
    "웨이퍼 6장에 걸쳐 값이 계속 올랐습니다.",
  )
  expect_warning(
    [102.5, 101.5, 100.5, 99.5, 98.5, 97.5],
    "평균: 연속 하락",
    11,
    "웨이퍼 6장에 걸쳐 값이 계속 내렸습니다.",
  )
}

test "a struck wafer leaves a gap in a Korean warning's numbers" {
  var log = march_log()
  add_daily(edit log, List.filled(4, wafer_of(104)))
  log.set_struck(13, "파손")
  tab = open_in_korean(log)
  expect tab.texts(css(".heading small")) == ["#11–12, #14 · 2021. 3. 11. – 2021. 3. 14."]
  expect tab.texts(css(".evidence > p")) == ["웨이퍼 3장이 관리 상한 102.66 nm보다 높습니다."]
}

// One wafer's ordinary scatter is 1.86 nm, so 101.86 and 98.14 are the last readings that held.
test "each sentence on what moved says the same in both languages" {
  sentences: List<(Nm, Nm, Str, Str)> = [
    (
      101.87,
      101.87,
      "Both the center and the edge got thicker.",
      "중앙과 가장자리가 모두 두꺼워졌습니다.",
    ),
    (
      98.13,
      98.13,
      "Both the center and the edge got thinner.",
      "중앙과 가장자리가 모두 얇아졌습니다.",
    ),
    (
      101.87,
      101.86,
      "The center got thicker, while the edge held.",
      "중앙이 두꺼워졌고, 가장자리는 그대로입니다.",
    ),
    (
      98.13,
      98.14,
      "The center got thinner, while the edge held.",
      "중앙이 얇아졌고, 가장자리는 그대로입니다.",
    ),
    (
      101.86,
      101.87,
      "The edge got thicker, while the center held.",
      "가장자리가 두꺼워졌고, 중앙은 그대로입니다.",
    ),
    (
      98.14,
      98.13,
      "The edge got thinner, while the center held.",
      "가장자리가 얇아졌고, 중앙은 그대로입니다.",
    ),
    (
      101.87,
      98.13,
      "The center got thicker, and the edge thinner. Against the center, the edge got 3.74 nm thinner.",
      "중앙은 두꺼워지고 가장자리는 얇아졌습니다. 중앙에 비해 가장자리가 3.74 nm 얇아졌습니다.",
    ),
    (
      98.13,
      101.87,
      "The edge got thicker, and the center thinner. Against the center, the edge got 3.74 nm thicker.",
      "가장자리는 두꺼워지고 중앙은 얇아졌습니다. 중앙에 비해 가장자리가 3.74 nm 두꺼워졌습니다.",
    ),
    (
      101.86,
      98.14,
      "Against the center, the edge got 3.72 nm thinner.",
      "중앙에 비해 가장자리가 3.72 nm 얇아졌습니다.",
    ),
    (
      101.86,
      101.86,
      "Neither the center nor the edge as a whole clearly moved.",
      "중앙과 가장자리 평균 모두 뚜렷한 변화가 없습니다.",
    ),
  ]
  english_tab = open_with(march_log())
  korean_tab = open_in_korean(march_log())
  for (center, edge, english, korean) in sentences {
    // The tilt raises a warning on the spread, and moves neither the center nor the edge.
    var log = march_log()
    add_daily(edit log, [Wafer { ..wafer_of(edge, tilt: 5), center }])
    korean_tab.store(:unsent, "logbook", json.encode(log))
    expect korean_tab.texts(css(".what-moved")) == [korean]
    expect english_tab.texts(css(".what-moved")) == [english]
  }
}

test "a Korean morning goes from accepting limits, through a warning, to a new baseline" {
  var log = Logbook()
  add_daily(edit log, settled_wafers(10))
  tab = open_in_korean(log)
  tab.click("관리 한계 설정")
  expect tab.texts(css(".preview h3")) == ["평균 97.34 – 102.66 nm", "범위 1.14 – 3.26 nm"]
  tab.click("관리 한계 확정")
  expect tab.texts(css(".banner h2")) == ["평소의 산포 수준입니다"]

  log_wafer(tab, ["100", "98", "97", "96", "99"])
  expect tab.texts(css(".banner h2")) == ["최근 웨이퍼(#11 · 3월 1일)에 경고 1건"]
  expect tab.texts(css(".banner p")) == [
    "범위: 상한 이탈. 가장자리가 얇아졌고, 중앙은 그대로입니다. 중앙에 비해 가장자리가 2.50 nm 얇아졌습니다.",
  ]
  expect tab.texts(css(".evidence > p")) == ["웨이퍼 1장이 관리 상한 3.26 nm보다 높습니다."]
  expect tab.texts(css(".culprit")) == ["#11 · 3월 1일 4.00"]
  expect tab.texts(css(".shift")) == ["중앙 0.00 nm", "가장자리 −2.50 nm"]
  expect tab.attribute(css(".map"), "aria-label")
    == "중앙 0.00, 위 −3.10, 오른쪽 −3.00, 아래 −2.90, 왼쪽 −1.00"
  expect tab.texts(css(".map text")) == ["0.00", "−3.10", "−3.00", "−2.90", "−1.00"]
  expect tab.texts(css(".finding .badge")) == ["현재"]

  tab.click("정비 기록")
  tab.click("저장")
  expect tab.texts(css(".banner h2")) == ["베이스라인 2: 아직 판단할 수 없음"]
  expect tab.texts(css(".banner .lead")) == [
    "지금까지 웨이퍼는 0장이며, 판정에는 5장이 필요합니다. 베이스라인 1의 관리 한계를 기준으로 판정합니다.",
  ]
  expect tab.texts(css(".banner p"))
    == ["현재 웨이퍼 0장입니다. 10장부터 관리 한계를 구할 수 있으며, 20장을 권장합니다."]
  expect tab.count(css(".finding")) == 1 and tab.count(css(".finding .badge")) == 0

  tab.click("정비 기록")
  tab.type("작업 내용", "레시피 변경")
  tab.type("그날의 작업 시점", "첫 웨이퍼 이전")
  tab.click("저장")
  expect tab.texts(css(".banner h2"))
    == ["베이스라인 3에는 아직 관리 한계가 없어 경고를 내지 않습니다"]
}

test "each verdict on coming back is given in Korean" {
  verdicts: List<(Wafer, Str, Str)> = [
    (wafer_t, "복귀하지 않음", "웨이퍼 5장(#11–15)에 잠정 경고가 있습니다."),
    (
      domed(101.89, 101),
      "복귀하지 않음",
      "범위 값이 평소보다 0.16 nm 낮아, 표준오차의 3배(0.15 nm)를 넘습니다. 중앙에 비해 가장자리가 0.16 nm 두꺼워졌습니다.",
    ),
    (
      domed(104.02, 102.97),
      "아직 판단할 수 없음",
      "평균 값이 평소보다 1.97 nm 높아, 표준오차의 2배(1.96 nm)를 넘습니다.",
    ),
    (wafer_m, "평소 수준으로 복귀", "두 관리도 모두 평소와의 차이가 표준오차의 2배 이내입니다."),
  ]
  tab = open_in_korean(june_log())
  for (wafer, name, reason) in verdicts {
    tab.store(:unsent, "logbook", json.encode(cleaned_log(List.filled(5, wafer))))
    expect tab.texts(css(".banner h2")) == ["베이스라인 2: {name}"]
    expect tab.texts(css(".banner .lead"))[0]
      == "{reason} 판정 대상은 #11–15이며, 베이스라인 1의 관리 한계를 기준으로 했습니다."
  }
}

test "a provisional warning is marked in Korean wherever it shows" {
  tab = open_in_korean(cleaned_log([wafer_t]))
  badge = "평균: 하한 이탈 (잠정, 베이스라인 1 기준)"
  expect tab.texts(css(".banner .lead"))[1]
    == "최근 웨이퍼(#11 · 6월 12일)에 경고 1건. {badge}. 중앙과 가장자리가 모두 얇아졌습니다."
  expect tab.texts(css("tbody .badge")) == [badge]
  expect tab.texts(css(".heading .provisional")) == ["잠정, 베이스라인 1 기준"]
  expect tab.texts(css(".legend li"))[4..]
    == ["잠정 관리 한계 (베이스라인 1에서 산출)", "잠정 경고"]
}

test "limits are kept in Korean, and then name the baseline and the wafers behind them" {
  tab = open_in_korean(recovered_log())
  tab.click("이전 관리 한계 유지")
  expect tab.texts(css("dialog :is(h2, h3, p)")) == [
    "이전 관리 한계를 유지할까요?",
    "베이스라인 1의 관리 한계",
    "정비(세정, 6월 11일) 이후 웨이퍼 #12–16에서 평소 수준으로 복귀했습니다.",
  ]

  for label in ["관리 한계 유지", "베이스라인", "정비 기록"] { tab.click(label) }
  expect tab.texts(css(".baseline > div small"))[1..3]
    == ["베이스라인 1의 관리 한계 유지 (산출 구간: #1–10)", "확인 웨이퍼: #12–16"]
  tab.type("작업일", "2026-06-16")
  tab.click("저장")
  expect tab.texts(css("dialog .alert")) == [
    "베이스라인 2에서 유지한 관리 한계는 웨이퍼 #12–16에서 확인했으므로, 새 베이스라인은 그 웨이퍼들 이후에 시작해야 합니다.",
  ]
}

test "the Korean says which way new limits would move each middle" {
  tab = open_in_korean(shifted_log(-9.5, -10))
  tab.click("관리 한계 설정")
  expect tab.texts(css(".move"))
    == ["평균: 중심선이 9.90 nm 낮아집니다.", "범위: 중심선이 0.50 nm 높아집니다."]
}

test "future dates are pointed out in Korean, before a restore and after it" {
  var log = march_log()
  log.add_entry(day(2193), wafer_of(100))
  tab = open_in_korean(Logbook())
  tab.click("파일 열기")
  tab.add_file("log.json", "text/plain", transfer.to_backup(log).bytes)
  tab.type(css("input[accept='.json']"), "log.json")
  expect tab.is_visible(
    "내 일지를 이 백업(웨이퍼 11장)으로 바꿀까요? 웨이퍼 #11의 날짜가 미래입니다."
  )
  tab.click("바꾸기")
  expect tab.texts(css(".banner h2")) == ["날짜가 미래인 웨이퍼가 있습니다 (#11 · 3월 2일)"]
  expect tab.texts(css(".banner p"))
    == ["이 컴퓨터의 날짜를 확인하세요. 날짜가 맞다면 해당 웨이퍼의 날짜를 정정하세요."]

  log.add_maintenance(morning_of(2193), :cleaning, starts_baseline: true)
  tab.store(:unsent, "logbook", json.encode(log))
  expect tab.texts(css(".banner h2")) == ["베이스라인의 시작일이 미래입니다 (세정, 3월 2일)"]
}

test "a log that can't be read refuses a wafer in Korean, and says what to do" {
  reason = "이 브라우저에 저장된 일지를 읽을 수 없어 변경 내용을 저장할 수 없습니다. ⋯ 메뉴에서 먼저 백업을 내려받은 다음, 백업을 복원하거나 일지를 지우세요."
  tab = open_in_korean(june_log())
  tab.store(:unsent, "logbook", "oops")
  log_wafer(tab, ["100", "100", "100", "100", "100"])
  expect tab.texts(css(".alert")) == [reason, reason]
}

// The rows have a date and five readings.
fn choose_rows(tab: BrowserTab, rows: [Str]) {
  for label in ["더 보기", "백업과 스프레드시트"] { tab.click(label) }
  choose(tab, "csv", "date,center,top,right,bottom,left\n{rows.join("\n")}")
}

test "an import counts its wafers and its repeats in Korean" {
  tab = open_in_korean(march_log())
  choose_rows(tab, List.filled(3, "2026-06-11,1,1,1,1,1"))
  expect tab.is_visible("내 일지에 웨이퍼 1장을 추가할까요?")
  expect tab.is_visible("중복된 행 2개는 가져오지 않습니다.")
}

test "a date before 2000 is refused in Korean" {
  tab = open_in_korean(march_log())
  tab.click("정비 기록")
  tab.type("작업일", "1999-12-31")
  tab.click("저장")
  expect tab.is_visible("2000년보다 이전 날짜는 입력할 수 없습니다.")

  tab.click("취소")
  choose_rows(tab, ["1999-12-31,1,1,1,1,1"])
  expect tab.texts(css("dialog .alert")) == [
    "2행에 2026-03-09 형식의 날짜가 필요하며, 2000년보다 이전이거나 미래인 날짜는 쓸 수 없습니다. 아무것도 가져오지 않았습니다.",
  ]
}

test "a baseline that can't start says why in Korean" {
  tab = open_in_korean(june_run_log())
  tab.click("정비 기록")
  refusals = [
    (
      "2026-06-05",
      "베이스라인 1의 관리 한계는 #1–10 구간에서 구했으므로, 새 베이스라인은 그 웨이퍼들 이후에 시작해야 합니다.",
    ),
    ("2026-06-20", "바로 그 시점에 이미 베이스라인 2의 시작이 기록되어 있습니다."),
  ]
  for (date, reason) in refusals {
    tab.type("작업일", date)
    tab.click("저장")
    expect tab.texts(css("dialog .alert")) == [reason]
  }
}

test "a date is corrected in Korean, unless the wafer has to stay in its baseline" {
  (number, outside, inside, reason, earlier) = each(
    (10, "2026-06-12", "2026-06-09", "베이스라인 1의 관리 한계를 구할 때", "10일 수요일"),
    (
      12,
      "2026-06-09",
      "2026-06-20",
      "베이스라인 2에서 유지한 관리 한계를 확인할 때",
      "13일 토요일",
    ),
  )
  tab = open_in_korean(kept_log())
  for label in ["#{number}", "정정"] { tab.click(label) }
  tab.type(css("#entry-date"), outside)
  tab.click("웨이퍼 저장")
  expect tab.texts(css("dialog .alert"))
    == ["{reason} 쓰인 웨이퍼이므로, 다른 베이스라인으로 옮길 수 없습니다."]

  tab.type(css("#entry-date"), inside)
  tab.click("웨이퍼 저장")
  expect tab.is_visible("날짜 정정 전: 2026년 6월 {earlier}")
}

// How many wafers each baseline has, oldest first.
fn baseline_sizes(tab: BrowserTab) -> List<Size> {
  log = transfer.from_storage(tab.stored(:unsent, "logbook") else "") else panic("it's sound")
  List.filled_by(log.baselines.size, index => log.entries_of(index).size)
}

test "the Korean caution says that an imported row comes after the work, as it does" {
  tab = open_in_korean(june_run_log())
  choose_rows(tab, ["2026-06-20,1,1,1,1,1"])
  expect tab.is_visible(
    "베이스라인이 시작된 날(세정, 6월 20일)에 추가하는 웨이퍼는 그 정비 이후에 증착한 것으로 취급됩니다."
  )
  tab.click("추가")
  expect baseline_sizes(tab) == [18, 11]
}

test "each Korean answer in the wafer form puts the wafer on the side that it names" {
  (answer, sizes) = each(
    ("세정 이전 (베이스라인 1에 포함)", [11, 1, 0]),
    ("세정 이후, 부품 교체 이전 (베이스라인 2에 포함)", [10, 2, 0]),
    ("부품 교체 이후 (베이스라인 3에 포함)", [10, 1, 1]),
  )
  tab = open_in_korean(busy_day_log())
  tab.click("웨이퍼 기록")
  for spot in ["중앙", "위", "오른쪽", "아래", "왼쪽"] { tab.type(spot, "100") }
  tab.type(css("#entry-date"), "2026-06-11")
  tab.click("웨이퍼 저장")
  expect tab.is_visible("증착 시점을 고르세요.")
  expect tab.is_visible("그날 베이스라인이 시작되었습니다. 이 웨이퍼는 언제 증착했습니까?")

  for label in [answer, "웨이퍼 저장"] { tab.click(label) }
  expect baseline_sizes(tab) == sizes
}

test "each Korean answer in the maintenance form puts the work on the side that it names" {
  (answer, sizes) = each(("첫 웨이퍼 이전", [10, 1]), ("웨이퍼 #11 이후", [11, 0]))
  tab = open_in_korean(june_log())
  log_wafer(tab, ["100", "100", "100", "100", "100"])
  tab.click("정비 기록")
  tab.type("그날의 작업 시점", answer)
  tab.click("저장")
  expect baseline_sizes(tab) == sizes
}

const catalog: Str = embed "../catalogs/ko.json"

// The sides that a text speaks of, in order. Each word is given with the side that it stands for.
fn sides_in(text: Str, words: [(Str, Str)]) -> Text {
  var sides = ""
  for at in 0..text.size {
    for (word, side) in words {
      if text.bytes[at..].starts_with(word) { sides.add(side) }
    }
  }

  sides
}

test "every translation says before and after where its English does" {
  english_words = [
    ("before", "<"), ("earlier", "<"), ("corrected from", "<"),
    ("after", ">"), ("later", ">"), ("between", "><"),
  ]
  korean_words = [("이전", "<"), (" 전에", "<"), (" 전:", "<"), ("이후", ">"), ("뒤", ">")]
  var compared = 0
  for key, korean in messages.read_catalog(catalog) {
    english = key.cut_text(": ").1 else panic("a key has its English")
    said = sides_in(english.replace("\{earlier} and \{later}", "").lower_ascii(), english_words)

    // The Korean for this one is "once there are ten".
    if said.is_empty() or english.contains("After ten wafers") { continue }
    expect (english, sides_in(korean, korean_words)) == (english, said)
    compared += 1
  }

  expect compared >= 10
}
