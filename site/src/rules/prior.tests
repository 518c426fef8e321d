import ./cholesky { Cholesky }
import ./helpers { FewEssays, Mark, generated }

// The log density is a quadratic, so whole steps give its slope and its curvature exactly.
test "each essay's prior and the curvature agree with the density" (
  examples: [(FewEssays, Mark)],
  marks: [Mark; 6],
  one: FewEssays,
  other: FewEssays,
) {
  prior = Prior.of(generated(examples, []))
  strengths = marks.map(mark => F64(mark))
  alone = prior.given_others(strengths)[one]
  rise = alone.log_density(strengths[one] + 1.0) - alone.log_density(strengths[one])
  expect rise_after(prior, strengths, [one]).is_near(rise, 1e-9)

  bend = rise + rise_after(prior, strengths, [other]) - rise_after(prior, strengths, [one, other])
  expect prior.curvature()[max(one, other)][min(one, other)].is_near(bend, 1e-9)
}

test "the determinant is the curvature's" (examples: [(FewEssays, Mark)]) {
  prior = Prior.of(generated(examples, []))
  expect prior.log_determinant().is_near(Cholesky.of(prior.curvature()).log_determinant(), 1e-9)
}

fn rise_after(prior: Prior, strengths: [F64], raised: [Size]) -> F64 {
  moved =
    List.filled_by(strengths.size, essay => strengths[essay] + F64(raised.count(it => it == essay)))
  prior.log_density(moved) - prior.log_density(strengths)
}
