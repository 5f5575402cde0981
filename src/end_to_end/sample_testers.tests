// The testers that the end-to-end tests use.
//
// Those tests' answers can be worked out from this table, which was made with test/model.py. A star
// marks a trial that the old module gives the ID, with dark-mode at an old 20%, and tabs and
// sidebar at 10%. It doesn't count for a tester who's listed as new.
//
//           usual slot on the ring of           old trials
//           dark-mode  layout  cards  theme     dark-mode  tabs  sidebar
//   ann        60        39     10     36           *               *
//   bob         3         3     53     50                   *
//   cleo       40        78      4     98           *               *
//   cy         86        75     18     68                   *
//   dev        70        14     29     76                   *       *
//   eli        31        91     32     69                   *       *
//   fay         3        16     27     92                   *
//   gus         6        90     11     93           *               *
//   hana       31        63     25     88
//   ivan       49        25     34     47                           *
//   jo         22        78     71     75           *       *       *
//   jo ann      5        71     26     37           *       *

pub const five_testers = """
  id,status
  ann,protected
  bob,existing
  cleo,existing
  dev,existing
  hana,new
  """

pub const eight_testers = """
  id,status
  ann,protected
  bob,existing
  cleo,existing
  dev,existing
  eli,existing
  fay,existing
  gus,existing
  hana,new
  """

pub const ten_testers = """
  id,status
  ann,protected
  bob,existing
  cleo,existing
  dev,existing
  eli,existing
  fay,existing
  gus,existing
  hana,new
  ivan,new
  jo,existing
  """

pub const ten_testers_with_staff = """
  id,status
  ann,protected
  bob,existing
  cleo,existing
  dev,staff
  eli,existing
  fay,existing
  gus,staff
  hana,new
  ivan,new
  jo,existing
  """
