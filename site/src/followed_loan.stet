// A loan that someone is answering for, which others may change while their dialog is open.
import messages
import ../../src/loans { ShownLoan }
import ./guarantee { Guarantee }

// One that's `gone` has come back or was canceled. Its dialog stays open, with what was typed.
pub type FollowedLoan = out(ShownLoan) | gone(last_seen: ShownLoan)

// This is for naming the loan and answering for it. If it's gone, the rest is out of date.
pub fn FollowedLoan.last_seen(self) -> read ShownLoan {
  match self {
    :out(loan) | :gone(loan) => loan
  }
}

// A dialog covers the loan's card, so this shows in it what has become of the loan since it opened.
pub view News(followed: FollowedLoan) {
  var at_first = followed.last_seen().version

  match followed {
    :out(loan) => if loan.version != @at_first {
      <div class="news alert warning"><p>{say(:changed)}</p><Guarantee loan={loan}/></div>
    }
    :gone(_) => <p class="alert warning">{say(:not_out)}</p>
  }
}

table Say | text: Literal? {
  changed | `This loan has just been updated. This is how it stands now.`
  not_out | `This loan is no longer out. It has come back, or was canceled.`
}

Say is translated
