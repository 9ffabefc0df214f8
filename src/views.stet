// The JSON that the specialist is sent.
import json { Json }
import ./terms { Terms }
import ./trial { Trial }

pub data TrialView { id: Text, terms: Terms }
pub TrialView is Json { writes_null = true }

pub fn of_trial(id: Str, trial: Trial) -> TrialView { TrialView { id, terms: trial.terms } }

pub data TrialSummary { id: Text, name: Text }
pub data TrialList is Json { trials: List<TrialSummary> }

pub fn summary(id: Str, trial: Trial) -> TrialSummary {
  TrialSummary { id, name: trial.terms.name }
}
