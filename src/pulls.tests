import ./helpers { job_of, layout_of }

test "a box is pulled when its first tile is needed, and spare ones come last" {
  job = job_of(2, 4, 2, [(3, 2), (2, 3), (1, 1)])
  expect sequence(job, layout_of("BAAB/ABBA")) == [
    Pull { lot: 1, box: 1, place: 0 },
    Pull { lot: 0, box: 1, place: 1 },
    Pull { lot: 0, box: 2, place: 4 },
    Pull { lot: 1, box: 2, place: 6 },
    Pull { lot: 0, box: 3, place: 8 },
    Pull { lot: 2, box: 1, place: 8 },
  ]
}

test "no box is opened after a lot's last tile, and an unused lot is all spares" {
  job = job_of(1, 4, 2, [(2, 3), (2, 2), (2, 1)])
  expect sequence(job, layout_of("BCCB")) == [
    Pull { lot: 1, box: 1, place: 0 },
    Pull { lot: 2, box: 1, place: 1 },
    Pull { lot: 2, box: 2, place: 2 },
    Pull { lot: 0, box: 1, place: 4 },
    Pull { lot: 0, box: 2, place: 4 },
    Pull { lot: 1, box: 2, place: 4 },
  ]
}
