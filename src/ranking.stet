// Puts projects in order of forecast loss, and those with no forecast in order of overspending.
import format
import json { Json }
import ./figures { Figures }
import ./values { Money }

pub data Standing is Json { id: Int, name: Text, figures: Figures }

pub data Ranked is Json { forecast_loss: Money, project: format.Flat<Standing> }

pub data Ranking is Json { ranked: List<Ranked>, too_early_to_judge: List<Standing> }

// Projects that tie stay in the order given.
pub fn rank(projects: [Standing]) -> Ranking {
  claim every at in 1..result.ranked.size {
    result.ranked[at - 1].forecast_loss >= result.ranked[at].forecast_loss
  }

  claim every entry in result.ranked {
    entry.project.value.figures.forecast is some(forecast) and entry.forecast_loss == forecast.loss
  }

  claim is_permutation(
    result.too_early_to_judge,
    projects.filter(project => project.figures.forecast is none),
  )
  claim every at in 1..result.too_early_to_judge.size {
    result.too_early_to_judge[at - 1].figures.overspent
      >= result.too_early_to_judge[at].figures.overspent
  }

  // No project drops out of sight, or is listed twice.
  claim result.ranked.size + result.too_early_to_judge.size == projects.size
  claim every project in projects {
    project.figures.forecast is none or result.ranked.any(entry => entry.project.value == project)
  }

  Ranking {
    ranked: projects
      .filter_map(project => project.with_loss())
      .sorted_by(entry => -entry.forecast_loss.units),
    too_early_to_judge: projects
      .filter(project => project.figures.forecast is none)
      .sorted_by(project => -project.figures.overspent.units),
  }
}

fn Standing.with_loss(self) -> Ranked? {
  Ranked { forecast_loss: try @figures.forecast?.loss, project: format.Flat(self) }
}
