// Each account has one role, which is saved as its rank (`user.role`). An export that takes `Staff`
// in place of `User` refuses anyone but a chairmaker.
import server/members { Member }

pub type Role = student | chairmaker

// The gap is for roles that are added later, since a saved rank can't change its meaning.
pub table Role.rank(self) -> Int {
  :student    => 0
  :chairmaker => 5
}

pub fn with_rank(rank: Int) -> Role {
  if rank >= Role.chairmaker.rank() { :chairmaker } else { :student }
}

pub fn is_chairmaker(account: Member?) -> Bool {
  account is some(member) and with_rank(member.role) is :chairmaker
}
