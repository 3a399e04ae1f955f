// Whether a project has earned enough to be judged, and whether it's finished.
import json { Json }
import ./plan { Plan }

const least_percent_to_judge = 15

pub type Stage = too_early_to_judge | under_way | finished
pub Stage is Json

pub fn stage(plan: Plan) -> Stage {
  // A project is finished exactly when it has a budget, and the client has accepted all of it.
  claim (result == :finished)
    == (plan.budget() > 0
      and plan.items.all(item => item.terms.budget == 0 or item.accepted_on is not none))

  (earned, budget) = (plan.earned_value(), plan.budget())
  if earned == 0 or earned * 100 < budget * least_percent_to_judge { return :too_early_to_judge }
  if earned == budget { :finished } else { :under_way }
}
