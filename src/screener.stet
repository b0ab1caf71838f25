// Gathers the facts about a chargeback, and has it judged.
import ./acquirer { Acquirer }
import ./verdicts { Chargeback, Verdict }

pub type Screener { acquirer: Acquirer }

// The acquirer wants another token, so there's no use in screening anything else.
pub data Unauthorized {}

pub fn Screener.new(take acquirer: Acquirer) -> Screener { Screener { acquirer } }

pub fn Screener.screen(self, chargeback: Chargeback) -> Verdict {
  @look_up_and_judge(chargeback) catch failure {
    match failure {
      :no_answer(message) => :held(:lookup_failed(message))
      :unauthorized => fail Unauthorized {}
    }
  }
}

fn Screener.look_up_and_judge(self, chargeback: Chargeback) -> Verdict {
  rule = @acquirer.rule(chargeback.reason_code) else return :held(:unknown_reason_code)
  verdicts.judge(chargeback, rule, @acquirer.records(chargeback.transaction_id))
}
