// The records that several scenes use, and what a run makes of them.
import server/scenarios { CommandResult }

pub const zero_key = "00000000000000000000000000000000"
const counting_key = "000102030405060708090a0b0c0d0e0f"

// The ways that a run splits its records. With `thirds`, a and d are in fold 1, g is in fold 2, and
// b and c are in fold 3.
pub const thirds = "--folds 3 --bins 2 --key {zero_key}"
pub const halves = "--folds 2 --key {counting_key}"
pub const other_thirds = "--folds 3 --key {counting_key}"
pub const default_split = ""  // 5 folds, by a random key

pub const input = "id,x,label\na,1,1\nb,1,1\nc,0,0\nd,0,0\ng,1,1\n"

// There are only two distinct scores, so each map passes through Platt's targets. Those are
// (n + 1) / (n + 2) for n positives in the other folds, and 1 / (n + 2) for n negatives.
pub const calibrated = """
  id,fold,label,score,probability,status
  a,1,1,1,0.750000,calibrated
  b,3,1,1,0.750000,calibrated
  c,3,0,0,0.333333,calibrated
  d,1,0,0,0.333333,calibrated
  g,2,1,1,0.750000,calibrated

  """

pub const calibrated_without_fold_2 = """
  id,fold,label,score,probability,status
  a,1,1,1,0.666667,calibrated
  b,3,1,1,0.666667,calibrated
  c,3,0,0,0.333333,calibrated
  d,1,0,0,0.333333,calibrated
  g,2,1,,,missing

  """

pub const reliability_table = """
  from,to,records,positives,mean_probability,observed_rate
  0.000000,0.500000,2,0,0.333333,0.000000
  0.500000,1.000000,3,3,0.750000,1.000000

  """

pub const complete = CommandResult { stdout: "calibrated 5 of 5 records\n" }

// Each map gives these records other probabilities.
pub const ten_records = """
  id,x,label
  a,0,0
  b,0.1,0
  c,0.2,1
  d,0.2,0
  e,0.35,0
  f,0.5,1
  g,0.5,0
  h,0.7,1
  i,0.9,1
  j,1,1

  """

pub const all_ten = CommandResult { stdout: "calibrated 10 of 10 records\n" }

pub const twelve_records =
  "id,x,label\nann,-2.5,0\nbob,0.5,1\ncy,-1,0\ndiego,1.5,1\ned,0.25,0\nflo,3,1\ngus,-0.5,1\n"
    + "hal,0.75,0\nivy,2,1\njo,-3,0\nkit,1,1\nlu,-1.5,0\n"

pub const all_twelve = CommandResult { stdout: "calibrated 12 of 12 records\n" }

pub const two_out_of_range =
  "id,x,label\na,0.2,0\nb,0.4,1\nr125,1.25,1\nd,0.1,0\nr050,-0.5,0\nf,0.8,1\n"
