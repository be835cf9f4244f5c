// Compares the library's answer for a sheet with the slow model's.
import ../costs
import ../sheets { Sheet }
import ./slow_model { has_fault, is_possible }

pub fn expect_true_refusal(sheet: Sheet, unit: Int) {
  expect costs.of_sheet(sheet) fails _
  _ = costs.of_sheet(sheet) catch problem { expect has_fault(sheet, problem, unit) }
}

pub fn expect_costed_if_possible(sheet: Sheet, unit: Int) {
  if is_possible(sheet, unit) {
    _ = costs.of_sheet(sheet)
  } else {
    expect_true_refusal(sheet, unit)
  }
}
