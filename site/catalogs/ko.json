{
  "deps/extra/data_table/data_table.Say.table_search: Search": "검색",
  "deps/extra/data_table/data_table.Say.table_filter: Filter by {column}": "{column} 필터",
  "deps/extra/data_table/data_table.Say.table_filter_in_use: Filter by {column} ({count, number})": "{column} 필터 ({count, number})",
  "deps/extra/data_table/data_table.Say.table_yes: Yes": "예",
  "deps/extra/data_table/data_table.Say.table_no: No": "아니요",
  "deps/extra/data_table/data_table.Say.table_number: {n, number}": "{n, number}",
  "deps/extra/data_table/data_table.Say.table_reset: Reset": "초기화",
  "deps/extra/data_table/data_table.Say.table_columns: Columns": "열",
  "deps/extra/data_table/data_table.Say.table_resize: Resize {column}": "{column} 너비 조정",
  "deps/extra/data_table/data_table.Say.table_sort: Sort by": "정렬 기준",
  "deps/extra/data_table/data_table.Say.table_unsorted: Default order": "기본 순서",
  "deps/extra/data_table/data_table.Say.table_ascending: {column}, ascending": "{column} 오름차순",
  "deps/extra/data_table/data_table.Say.table_descending: {column}, descending": "{column} 내림차순",
  "deps/extra/data_table/data_table.Say.table_sort_rank: {column}, sort {rank, number}": "{column}, 정렬 {rank, number}순위",
  "deps/extra/data_table/data_table.Say.table_blank: (blank)": "(비어 있음)",
  "deps/extra/data_table/data_table.Say.table_loading: Loading…": "불러오는 중…",
  "deps/extra/data_table/data_table.Say.table_no_rows: Nothing here yet": "아직 항목이 없습니다",
  "deps/extra/data_table/data_table.Say.table_no_matches: No results": "결과 없음",
  "deps/extra/data_table/data_table.Say.table_no_matches_hint: Try other words, or fewer filters.": "다른 검색어를 쓰거나 필터를 줄여 보세요.",
  "deps/extra/data_table/data_table.Say.table_clear_filters: Clear filters": "필터 지우기",
  "deps/extra/data_table/data_table.Say.table_select_row: Select {row}": "{row} 선택",
  "deps/extra/data_table/data_table.Say.table_select_page: Select all rows shown": "표시된 행 모두 선택",
  "deps/extra/data_table/data_table.Say.table_select_all: Select all {total, number}": "{total, number}개 모두 선택",
  "deps/extra/data_table/data_table.Say.table_selected: {count, number} of {total, number} selected": "{total, number}개 중 {count, number}개 선택됨",
  "deps/extra/data_table/data_table.Say.table_clear_selection: Clear selection": "선택 해제",
  "deps/extra/data_table/data_table.Say.table_showing: {first, number}–{last, number} of {total, number}": "{total, number}개 중 {first, number}–{last, number}",
  "deps/extra/data_table/data_table.Say.table_page_size: Rows per page": "페이지당 행 수",
  "deps/extra/data_table/pagination.Say.pagination_pages: Pages": "페이지",
  "deps/extra/data_table/pagination.Say.pagination_page: Page {page, number}": "{page, number}페이지",
  "deps/extra/data_table/pagination.Say.pagination_number: {page, number}": "{page, number}",
  "deps/extra/data_table/pagination.Say.pagination_previous: Previous page": "이전 페이지",
  "deps/extra/data_table/pagination.Say.pagination_next: Next page": "다음 페이지",
  "site/src/accept_form.Say.too_few: Pick a stretch of at least {least} wafers.": "웨이퍼가 {least}장 이상인 구간을 고르세요.",
  "site/src/accept_form.Say.no_scatter: {measure} hardly varies over these wafers, so there''s no scatter to learn from.": "이 구간에서는 {measure} 값이 거의 변하지 않아 산포를 구할 수 없습니다.",
  "site/src/accept_form.Say.has_pattern: This stretch isn''t settled. {warning}, at {entries}. Pick another, or log more wafers.": "안정된 구간이 아닙니다. {warning} ({entries}). 다른 구간을 고르거나 웨이퍼를 더 기록하세요.",
  "site/src/accept_form.Say.settled: These {count} wafers are settled: they have no outlier, run, climb or fall.": "이 웨이퍼 {count}장은 안정 상태입니다. 이상점, 런, 연속 상승·하락이 없습니다.",
  "site/src/accept_form.Say.more_is_better: With {best}, the limits would be more reliable.": "{best}장이면 관리 한계를 더 신뢰할 수 있습니다.",
  "site/src/accept_form.Say.higher: {measure}: the middle would be {amount} nm higher.": "{measure}: 중심선이 {amount} nm 높아집니다.",
  "site/src/accept_form.Say.lower: {measure}: the middle would be {amount} nm lower.": "{measure}: 중심선이 {amount} nm 낮아집니다.",
  "site/src/accept_form.Say.same: {measure}: the middle would stay the same.": "{measure}: 중심선이 그대로입니다.",
  "site/src/board.Say.provisional_limits: Provisional limits, from {baseline}": "잠정 관리 한계 ({baseline}에서 산출)",
  "site/src/entry_form.Say.needs_thickness: {spot}: enter a thickness from 0.01 to 100000 nm, with up to two decimals.": "{spot}: 0.01~100000 nm 사이의 두께를 소수 둘째 자리 이내로 입력하세요.",
  "site/src/entry_form.Say.is_it_right: {spot} reads {reading} nm. Is that right?": "{spot} 값이 {reading} nm입니다. 맞습니까?",
  "site/src/entry_form.Say.correct: Correct wafer #{number}": "웨이퍼 #{number} 정정",
  "site/src/entry_form.Say.logged: Logged wafer #{number}.": "웨이퍼 #{number} 기록 완료.",
  "site/src/entry_form.Say.before: Before {work}, in {baseline}": "{work} 이전 ({baseline}에 포함)",
  "site/src/entry_form.Say.between: Between {earlier} and {later}, in {baseline}": "{earlier} 이후, {later} 이전 ({baseline}에 포함)",
  "site/src/entry_form.Say.after: After {work}, in {baseline}": "{work} 이후 ({baseline}에 포함)",
  "site/src/entry_sheet.Say.title: Wafer #{number}": "웨이퍼 #{number}",
  "site/src/entry_sheet.Say.struck: Struck out: {reason}": "제외됨: {reason}",
  "site/src/entry_sheet.Say.corrected: Corrected from {readings}": "정정 전: {readings}",
  "site/src/entry_sheet.Say.redated: Date corrected from {date}": "날짜 정정 전: {date}",
  "site/src/files_sheet.Say.not_csv: Line {line} can''t be read as CSV, so nothing was imported.": "{line}행을 CSV로 읽을 수 없어 아무것도 가져오지 않았습니다.",
  "site/src/files_sheet.Say.missing_column: The file has no column named “{name}”, so nothing was imported.": "파일에 “{name}” 열이 없어 아무것도 가져오지 않았습니다.",
  "site/src/files_sheet.Say.bad_date: Line {line} needs a date such as 2026-03-09, not before 2000 and not in the future. Nothing was imported.": "{line}행에 2026-03-09 형식의 날짜가 필요하며, 2000년보다 이전이거나 미래인 날짜는 쓸 수 없습니다. 아무것도 가져오지 않았습니다.",
  "site/src/files_sheet.Say.bad_thickness: Line {line} needs five thicknesses in nm, with up to two decimals. Nothing was imported.": "{line}행에 두께 다섯 개(nm, 소수 둘째 자리 이내)가 필요합니다. 아무것도 가져오지 않았습니다.",
  "site/src/files_sheet.Say.add: Add {count, plural, one {# wafer} other {# wafers}} to your log?": "내 일지에 웨이퍼 {count}장을 추가할까요?",
  "site/src/files_sheet.Say.repeats: {count, plural, one {# repeated row is} other {# repeated rows are}} left out.": "중복된 행 {count}개는 가져오지 않습니다.",
  "site/src/files_sheet.Say.replace: Replace your log with this backup of {count, plural, one {# wafer} other {# wafers}}?": "내 일지를 이 백업(웨이퍼 {count}장)으로 바꿀까요?",
  "site/src/files_sheet.Say.future: Wafer #{number} is dated in the future.": "웨이퍼 #{number}의 날짜가 미래입니다.",
  "site/src/files_sheet.Say.altered: The limits of {baseline} don''t match its wafers, so the file may have been altered.": "{baseline}의 관리 한계가 웨이퍼 기록과 맞지 않습니다. 파일이 수정되었을 수 있습니다.",
  "site/src/files_sheet.Say.counts_after: A wafer that''s added for the day a baseline started ({work}) counts as coated after that.": "베이스라인이 시작된 날({work})에 추가하는 웨이퍼는 그 정비 이후에 증착한 것으로 취급됩니다.",
  "site/src/history.Say.wafers: {count, plural, one {# wafer} other {# wafers}}": "웨이퍼 {count}장",
  "site/src/history.Say.learned_from: Learned from {numbers}": "산출 구간: {numbers}",
  "site/src/history.Say.started: Started {baseline}": "{baseline} 시작",
  "site/src/history.Say.kept_from: Kept from {baseline}, which learned them from {numbers}": "{baseline}의 관리 한계 유지 (산출 구간: {numbers})",
  "site/src/history.Say.confirmed_by: Confirmed by {numbers}": "확인 웨이퍼: {numbers}",
  "site/src/keep_form.Say.is_back: After the maintenance ({work}), {numbers} are back to usual.": "정비({work}) 이후 웨이퍼 {numbers}에서 평소 수준으로 복귀했습니다.",
  "site/src/limits_view.Say.usually: usually {middle} nm": "중심선 {middle} nm",
  "site/src/limits_view.Say.limits_from: Limits from {baseline}": "{baseline}의 관리 한계",
  "site/src/maintenance_form.Say.after_wafer: After wafer #{number}": "웨이퍼 #{number} 이후",
  "site/src/maintenance_form.Say.provisional: Runs start over, and later wafers get provisional warnings against the limits from {baseline}.": "런을 처음부터 다시 세며, 이후 웨이퍼에는 {baseline}의 관리 한계를 기준으로 잠정 경고를 냅니다.",
  "site/src/movement_view.Say.edge_thinner: Against the center, the edge got {amount} nm thinner.": "중앙에 비해 가장자리가 {amount} nm 얇아졌습니다.",
  "site/src/movement_view.Say.edge_thicker: Against the center, the edge got {amount} nm thicker.": "중앙에 비해 가장자리가 {amount} nm 두꺼워졌습니다.",
  "site/src/recovery_words.Say.warned: {numbers} {count, plural, one {has} other {have}} a provisional warning.": "웨이퍼 {count}장({numbers})에 잠정 경고가 있습니다.",
  "site/src/recovery_words.Say.too_few: So far there {count, plural, =0 {are no wafers} one {is # wafer} other {are # wafers}}, and it takes {needed} to tell.": "지금까지 웨이퍼는 {count}장이며, 판정에는 {needed}장이 필요합니다.",
  "site/src/recovery_words.Say.above: {measure} is {amount} nm above usual, which is over {errors} standard errors ({bound} nm).": "{measure} 값이 평소보다 {amount} nm 높아, 표준오차의 {errors}배({bound} nm)를 넘습니다.",
  "site/src/recovery_words.Say.below: {measure} is {amount} nm below usual, which is over {errors} standard errors ({bound} nm).": "{measure} 값이 평소보다 {amount} nm 낮아, 표준오차의 {errors}배({bound} nm)를 넘습니다.",
  "site/src/recovery_words.Say.judged_on: Judged on {numbers}, against the limits from {baseline}.": "판정 대상은 {numbers}이며, {baseline}의 관리 한계를 기준으로 했습니다.",
  "site/src/recovery_words.Say.to_be_judged: They''ll be judged against the limits from {baseline}.": "{baseline}의 관리 한계를 기준으로 판정합니다.",
  "site/src/refusals.Say.leaves_settled_period: {baseline} learned its limits from this wafer, so it has to stay in that baseline.": "{baseline}의 관리 한계를 구할 때 쓰인 웨이퍼이므로, 다른 베이스라인으로 옮길 수 없습니다.",
  "site/src/refusals.Say.leaves_confirmation: The limits that {baseline} kept were confirmed by this wafer, so it has to stay in that baseline.": "{baseline}에서 유지한 관리 한계를 확인할 때 쓰인 웨이퍼이므로, 다른 베이스라인으로 옮길 수 없습니다.",
  "site/src/refusals.Say.already_starts: {baseline} already starts at that very place.": "바로 그 시점에 이미 {baseline}의 시작이 기록되어 있습니다.",
  "site/src/refusals.Say.cuts_settled_period: {baseline} learned its limits from {numbers}, so a new one has to start after those wafers.": "{baseline}의 관리 한계는 {numbers} 구간에서 구했으므로, 새 베이스라인은 그 웨이퍼들 이후에 시작해야 합니다.",
  "site/src/refusals.Say.cuts_confirmation: The limits that {baseline} kept were confirmed by {numbers}, so a new one has to start after those wafers.": "{baseline}에서 유지한 관리 한계는 웨이퍼 {numbers}에서 확인했으므로, 새 베이스라인은 그 웨이퍼들 이후에 시작해야 합니다.",
  "site/src/status.Say.future_baseline: A baseline starts in the future ({work})": "베이스라인의 시작일이 미래입니다 ({work})",
  "site/src/status.Say.future_wafer: A wafer is dated in the future ({entry})": "날짜가 미래인 웨이퍼가 있습니다 ({entry})",
  "site/src/status.Say.learning: {baseline} has no limits yet, so nothing is being flagged": "{baseline}에는 아직 관리 한계가 없어 경고를 내지 않습니다",
  "site/src/status.Say.progress: It has {count, plural, one {# wafer} other {# wafers}}. Limits can be learned from {least}, and {best} are better.": "현재 웨이퍼 {count}장입니다. {least}장부터 관리 한계를 구할 수 있으며, {best}장을 권장합니다.",
  "site/src/status.Say.steady: The latest wafer ({entry}) is inside the limits, and isn''t part of a pattern.": "최근 웨이퍼({entry})는 관리 한계 안에 있고, 어떤 패턴에도 속하지 않습니다.",
  "site/src/status.Say.warned: {count, plural, one {A warning} other {# warnings}} on the latest wafer ({entry})": "최근 웨이퍼({entry})에 경고 {count}건",
  "site/src/status.Say.all_struck_out: Every wafer of {baseline} is struck out": "{baseline}의 웨이퍼가 모두 제외되었습니다",
  "site/src/warnings.Say.above_limit: {count, plural, one {This wafer is} other {These # wafers are}} above the upper limit of {line} nm.": "웨이퍼 {count}장이 관리 상한 {line} nm보다 높습니다.",
  "site/src/warnings.Say.below_limit: {count, plural, one {This wafer is} other {These # wafers are}} below the lower limit of {line} nm.": "웨이퍼 {count}장이 관리 하한 {line} nm보다 낮습니다.",
  "site/src/warnings.Say.run_above: These {count} wafers in a row are above the usual {line} nm.": "웨이퍼 {count}장이 연속으로 중심선 {line} nm보다 높습니다.",
  "site/src/warnings.Say.run_below: These {count} wafers in a row are below the usual {line} nm.": "웨이퍼 {count}장이 연속으로 중심선 {line} nm보다 낮습니다.",
  "site/src/warnings.Say.climb: It rose at every step across these {count} wafers.": "웨이퍼 {count}장에 걸쳐 값이 계속 올랐습니다.",
  "site/src/warnings.Say.fall: It fell at every step across these {count} wafers.": "웨이퍼 {count}장에 걸쳐 값이 계속 내렸습니다.",
  "site/src/warnings.Say.last_alone: Change from the settled period, for the last of these wafers (#{number}) alone.": "이 중 마지막 웨이퍼(#{number}) 한 장의 안정 구간 대비 변화량입니다.",
  "site/src/words.Say.baseline: Baseline {number}": "베이스라인 {number}",
  "site/src/words.Say.provisional: Provisional, against {baseline}": "잠정, {baseline} 기준",
  "document: Daily Test Wafer Chart": "일일 테스트 웨이퍼 관리도",
  "text: This page changed before you could answer “{text}”": "“{text}”에 답하기 전에 페이지가 바뀌었습니다",
  "text: Your changes couldn't be saved on this device.": "변경 내용을 이 기기에 저장하지 못했습니다.",
  "text: Part of it may have been done, so please check.": "일부는 처리되었을 수 있으니 확인해 주세요.",
  "text: That wasn't saved, because this has changed since you opened it. Please check it and try again.": "연 뒤에 내용이 바뀌어 저장하지 않았습니다. 확인한 뒤 다시 시도해 주세요.",
  "text: A change wasn't kept, because its item has been closed, replaced or removed.": "항목이 닫히거나 바뀌거나 삭제되어 변경 내용이 반영되지 않았습니다.",
  "text: Dismiss": "닫기",
  "text: Enter the year in full.": "연도를 네 자리로 입력하세요.",
  "text: This isn't valid.": "올바른 값이 아닙니다.",
  "text: That could be two numbers. Write {whole} or {decimal}.": "두 가지 숫자로 읽힐 수 있습니다. {whole} 또는 {decimal} 형식으로 입력하세요.",
  "text: Some of what you typed was missed while the form was busy. Please check the form before you send it.": "양식을 처리하는 동안 일부 입력이 누락되었습니다. 보내기 전에 확인해 주세요.",
  "text: The form was busy, so it didn't take what you typed: “{text}”": "양식을 처리하는 중이어서 다음 입력을 받지 못했습니다: “{text}”",
  "text: The form was busy, so your last press didn't count.": "양식을 처리하는 중이어서 마지막 조작이 반영되지 않았습니다.",
  "text: This is required.": "필수 항목입니다.",
  "text: Choose one of the options.": "항목 중 하나를 고르세요.",
  "text: This page has changed, and your text may not have been saved. You had typed: “{text}”": "페이지가 바뀌어 입력한 내용이 저장되지 않았을 수 있습니다. 입력한 내용: “{text}”",
  "text: Something went wrong.": "문제가 발생했습니다.",
  "text: This may or may not have been saved. Please check.": "저장 여부를 알 수 없습니다. 확인해 주세요.",
  "text: pick a settled period": "안정 구간 선택",
  "text: From": "시작",
  "text: Through": "끝",
  "text: Accepted limits can never be changed.": "확정한 관리 한계는 바꿀 수 없습니다.",
  "text: Cancel": "취소",
  "text: Accept limits": "관리 한계 확정",
  "text: Backup and spreadsheets": "백업과 스프레드시트",
  "text: See the example": "예제 보기",
  "text: Erase the log…": "일지 지우기…",
  "text: More": "더 보기",
  "text: Daily Test Wafer Chart": "일일 테스트 웨이퍼 관리도",
  "text: Log maintenance": "정비 기록",
  "text: Log a wafer": "웨이퍼 기록",
  "text: This is an example, and isn't saved. Its machine is drifting: try a cleaning, and then more wafers.": "저장되지 않는 예제입니다. 장비에 드리프트가 생겼습니다. 세정을 기록한 뒤 웨이퍼를 더 추가해 보세요.",
  "text: Simulate a wafer": "가상 웨이퍼 추가",
  "text: Back to your log": "내 일지로 돌아가기",
  "text: Start your own log": "내 일지 시작하기",
  "text: This browser couldn't save the latest change.": "브라우저가 최근 변경 내용을 저장하지 못했습니다.",
  "text: The latest change isn't saved, and will be lost unless you've downloaded a backup. Leave anyway?": "최근 변경 내용이 저장되지 않아, 백업을 내려받지 않았다면 사라집니다. 그래도 나갈까요?",
  "text: The log that's saved in this browser can't be read, so no change can be saved. In the ⋯ menu, download a backup, and then restore a backup or erase the log.": "이 브라우저에 저장된 일지를 읽을 수 없어 변경 내용을 저장할 수 없습니다. ⋯ 메뉴에서 먼저 백업을 내려받은 다음, 백업을 복원하거나 일지를 지우세요.",
  "text: Fixed limits": "고정된 관리 한계",
  "text: Settled period they came from": "한계를 구한 안정 구간",
  "text: Outlier": "이상점",
  "text: Part of a run, climb or fall": "런 또는 연속 상승·하락",
  "text: The charts begin with your first wafer. If you have earlier ones in a spreadsheet, bring them in.": "첫 웨이퍼를 기록하면 관리도가 시작됩니다. 이전 기록이 스프레드시트에 있다면 가져오세요.",
  "text: Log the first wafer": "첫 웨이퍼 기록",
  "text: Open a file": "파일 열기",
  "text: of the five spots": "다섯 지점의 평균",
  "text: thickest spot less thinnest": "최대 두께 − 최소 두께",
  "text: average of the four outer spots": "바깥 네 지점의 평균",
  "text: Move through time": "기간 이동",
  "text: Wafers": "웨이퍼",
  "text: Control charts": "관리도",
  "text: no limits yet": "관리 한계 미정",
  "text: No wafers have been logged.": "기록된 웨이퍼가 없습니다.",
  "text: Wafer": "웨이퍼",
  "text: Date": "날짜",
  "text: Operator": "작업자",
  "text: Average": "평균",
  "text: Spread": "범위",
  "text: Warnings and notes": "경고와 메모",
  "text: Struck out": "제외됨",
  "text: That's far from the other spots.": "다른 지점과 차이가 큽니다.",
  "text: Yes, save it": "예, 저장",
  "text: Go back": "돌아가기",
  "text: Thickness in nm": "두께(nm)",
  "text: Notch down. You can paste all five at once: center, top, right, bottom, left.": "노치는 아래쪽입니다. 중앙, 위, 오른쪽, 아래, 왼쪽 순으로 다섯 값을 한 번에 붙여 넣을 수 있습니다.",
  "text: New test wafer": "새 테스트 웨이퍼",
  "text: This goes in the example, and won't be saved.": "예제에만 반영되며 저장되지 않습니다.",
  "text: Note": "메모",
  "text: Save wafer": "웨이퍼 저장",
  "text: A baseline started that day. When was this wafer coated?": "그날 베이스라인이 시작되었습니다. 이 웨이퍼는 언제 증착했습니까?",
  "text: Choose when it was coated.": "증착 시점을 고르세요.",
  "text: Why shouldn't this wafer count?": "이 웨이퍼를 제외하는 이유는 무엇입니까?",
  "text: It leaves the charts, but stays in the log and can be put back.": "관리도에서는 빠지지만 일지에는 남으며, 다시 포함할 수 있습니다.",
  "text: Strike out": "제외",
  "text: Correct": "정정",
  "text: Put it back": "다시 포함",
  "text: Close": "닫기",
  "text: Change from the settled period.": "안정 구간 대비 변화량입니다.",
  "text: This wafer helped to set the limits. They'll stay as they are, even if you change it.": "관리 한계를 구할 때 쓰인 웨이퍼입니다. 이 기록을 바꿔도 한계는 그대로입니다.",
  "text: The wafers, baselines and maintenance that it has now will be lost.": "현재 일지의 웨이퍼, 베이스라인, 정비 기록이 모두 사라집니다.",
  "text: Erase your whole log?": "일지 전체를 지울까요?",
  "text: Erase": "지우기",
  "text: Your log is kept only in this browser. A backup has all of it, including baselines and maintenance.": "일지는 이 브라우저에만 저장됩니다. 백업에는 베이스라인과 정비 기록까지 모두 담깁니다.",
  "text: Download a backup": "백업 내려받기",
  "text: Restore a backup": "백업 복원",
  "text: A spreadsheet has just the wafers. It needs these columns, though the last two can be left out:": "스프레드시트에는 웨이퍼만 담깁니다. 다음 열이 필요하며, 마지막 두 열은 생략할 수 있습니다:",
  "text: Export CSV": "CSV 내보내기",
  "text: Import CSV": "CSV 가져오기",
  "text: Save the file as “CSV UTF-8”, and try again.": "파일을 “CSV UTF-8” 형식으로 저장한 뒤 다시 시도하세요.",
  "text: That file has no new wafers.": "이 파일에는 새 웨이퍼가 없습니다.",
  "text: Add": "추가",
  "text: That file isn't a backup from this page.": "이 페이지에서 만든 백업 파일이 아닙니다.",
  "text: Replace": "바꾸기",
  "text: Baselines": "베이스라인",
  "text: Maintenance": "정비",
  "text: Records": "기록",
  "text: No maintenance has been logged.": "기록된 정비가 없습니다.",
  "text: Remove": "삭제",
  "text: Set limits": "관리 한계 설정",
  "text: Take this off the timeline?": "타임라인에서 삭제할까요?",
  "text: Start a new baseline": "새 베이스라인 시작",
  "text: Runs start over, and later wafers aren't judged until you accept new limits.": "런을 처음부터 다시 세며, 새 관리 한계를 확정할 때까지 이후 웨이퍼를 판정하지 않습니다.",
  "text: It's marked on the timeline, and the current limits and runs carry on.": "타임라인에만 표시되며, 현재 관리 한계와 런은 그대로 이어집니다.",
  "text: When that day": "그날의 작업 시점",
  "text: Before the first wafer": "첫 웨이퍼 이전",
  "text: Work on the machine": "장비 정비",
  "text: What was done": "작업 내용",
  "text: Done on": "작업일",
  "text: Save": "저장",
  "text: Both the center and the edge got thicker.": "중앙과 가장자리가 모두 두꺼워졌습니다.",
  "text: Both the center and the edge got thinner.": "중앙과 가장자리가 모두 얇아졌습니다.",
  "text: The center got thicker, while the edge held.": "중앙이 두꺼워졌고, 가장자리는 그대로입니다.",
  "text: The center got thinner, while the edge held.": "중앙이 얇아졌고, 가장자리는 그대로입니다.",
  "text: The edge got thicker, while the center held.": "가장자리가 두꺼워졌고, 중앙은 그대로입니다.",
  "text: The edge got thinner, while the center held.": "가장자리가 얇아졌고, 중앙은 그대로입니다.",
  "text: The center got thicker, and the edge thinner.": "중앙은 두꺼워지고 가장자리는 얇아졌습니다.",
  "text: The edge got thicker, and the center thinner.": "가장자리는 두꺼워지고 중앙은 얇아졌습니다.",
  "text: Neither the center nor the edge as a whole clearly moved.": "중앙과 가장자리 평균 모두 뚜렷한 변화가 없습니다.",
  "text: Center": "중앙",
  "text: Edge": "가장자리",
  "text: Gray is ordinary scatter.": "회색은 평소의 산포입니다.",
  "text: Begin with this morning's test wafer": "오늘 아침의 테스트 웨이퍼부터 시작하세요",
  "text: Enter its thickness at five spots. After ten wafers, the page can learn what's usual.": "다섯 지점의 두께를 입력하세요. 10장이 모이면 관리 한계를 구할 수 있습니다.",
  "text: Check this computer's date. If it's right, remove that maintenance.": "이 컴퓨터의 날짜를 확인하세요. 날짜가 맞다면 해당 정비 기록을 삭제하세요.",
  "text: Check this computer's date. If it's right, correct that wafer's date.": "이 컴퓨터의 날짜를 확인하세요. 날짜가 맞다면 해당 웨이퍼의 날짜를 정정하세요.",
  "text: Only ordinary scatter": "평소의 산포 수준입니다",
  "text: Its limits still apply. To learn new ones, log maintenance that starts a new baseline.": "관리 한계는 그대로 적용됩니다. 새로 구하려면 정비를 기록하여 새 베이스라인을 시작하세요.",
  "text: No wafer yet today": "오늘 웨이퍼 미기록",
  "text: Warnings": "경고",
  "text: Change from the first of these wafers to the last.": "이 구간의 첫 웨이퍼 대비 마지막 웨이퍼의 변화량입니다.",
  "text: One wafer outside the limits": "웨이퍼 1장이 관리 한계를 벗어남",
  "text: Long run": "긴 런",
  "text: Eight in a row on one side of the middle line": "8장 연속으로 중심선의 한쪽에 위치",
  "text: Steady climb or fall": "연속 상승·하락",
  "text: Six in a row that only rise, or only fall": "6장 연속으로 오르기만 하거나 내리기만 함",
  "text: Now": "현재",
  "text: Cleaning": "세정",
  "text: Part change": "부품 교체",
  "text: Recipe change": "레시피 변경",
  "text: Other work": "기타 작업",
  "text: Enter the date.": "날짜를 입력하세요.",
  "text: That date is before 2000.": "2000년보다 이전 날짜는 입력할 수 없습니다.",
  "text: That date is in the future.": "미래 날짜는 입력할 수 없습니다.",
  "text: If it came before, remove that maintenance, and log it again after the wafer.": "정비 전에 증착했다면 해당 정비 기록을 삭제하고, 웨이퍼를 기록한 뒤 정비를 다시 기록하세요.",
  "text: Nothing was saved, because the log has been changed in another tab.": "다른 탭에서 일지가 바뀌어 저장하지 않았습니다.",
  "text: Top": "위",
  "text: Right": "오른쪽",
  "text: Bottom": "아래",
  "text: Left": "왼쪽",
  "text: High outlier": "상한 이탈",
  "text: Low outlier": "하한 이탈",
  "text: Long run above": "중심선 위 긴 런",
  "text: Long run below": "중심선 아래 긴 런",
  "text: Steady climb": "연속 상승",
  "text: Steady fall": "연속 하락",
  "text: There are none. Under accepted or provisional limits, both charts are watched for these patterns.": "경고가 없습니다. 확정된 관리 한계 또는 잠정 관리 한계를 기준으로 두 관리도에서 다음 패턴을 감시합니다.",
  "text: Provisional warning": "잠정 경고",
  "text: Not back": "복귀하지 않음",
  "text: Can't tell yet": "아직 판단할 수 없음",
  "text: Back to usual": "평소 수준으로 복귀",
  "text: Both charts are within 2 standard errors of usual.": "두 관리도 모두 평소와의 차이가 표준오차의 2배 이내입니다.",
  "text: Keep earlier limits": "이전 관리 한계 유지",
  "text: Keep the earlier limits?": "이전 관리 한계를 유지할까요?",
  "text: Keep limits": "관리 한계 유지",
  "text: Kept limits can never be changed, and the maintenance can't be removed.": "유지한 관리 한계는 바꿀 수 없으며, 해당 정비 기록도 삭제할 수 없습니다.",
  "text: No matches": "일치하는 항목 없음",
  "text: Suggestions": "추천 항목",
  "text: OK": "확인",
  "text: Notifications": "알림",
  "text: This page did not load fully.": "페이지를 완전히 불러오지 못했습니다.",
  "text: This browser is too old for this page, so parts of it may not work.": "브라우저가 오래되어 일부 기능이 작동하지 않을 수 있습니다.",
  "text: Reload": "새로 고침",
  "text: (what you haven't saved will be lost)": "(저장하지 않은 내용은 사라집니다)"
}
