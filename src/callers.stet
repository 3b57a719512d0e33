// Who is calling, and which roles may use a route.
import server/auth
import server/config
import server/credentials
import server/http { SignedIn }
import server/verbs
import ./refusal { Refusal }

// TOKENS can list a token of any form, but a malformed one signs nobody in.
pub fn sign_in(request: http.SignInRequest, tokens: config.Tokens) -> auth.SignIn<Text> {
  token = request.bearer() else return :unknown
  if not is_token(credentials.any_credential_text(token)) { return :unknown }
  auth.by_token(token, tokens)
}

fn is_token(sent: Str) -> Bool {
  sent.size >= 16 and sent.bytes.all(b => b.is_letter() or b.is_digit() or b == '-')
}

pub type Role = office | inspector | contractor

pub fn role_of(name: Str) -> Role {
  if name == "office" {
    :office
  } else if name.starts_with("inspector") {
    :inspector
  } else {
    :contractor
  }
}

test role_of {
  "office"     => :office
  "Office"     => :contractor
  "office2"    => :contractor
  "inspector"  => :inspector
  "inspector1" => :inspector
  "Inspector1" => :contractor
  "ann"        => :contractor
}

// The roles that may use a route.
pub trait Audience { const roles: List<Role> }

pub type Everyone {}
pub Everyone is Audience { roles = [:office, :inspector, :contractor] }

pub type Office {}
pub Office is Audience { roles = [:office] }

pub type Inspectors {}
pub Inspectors is Audience { roles = [:inspector] }

pub type Contractors {}
pub Contractors is Audience { roles = [:contractor] }

pub type ContractorsAndOffice {}
pub ContractorsAndOffice is Audience { roles = [:office, :contractor] }

// A handler's first parameter, as in `Caller<Office>`.
pub check Caller<A> { pub signed_in: SignedIn<Text> }

pub Caller<A: Audience> is verbs.Caller<Text> {
  checks = Role.all.filter(role => not A.roles.has(role)).map(role => role.name)

  fn admit(take by: SignedIn<Text>, _given: (), edit _tx: verbs.NoDatabase) -> Caller<A> {
    if not A.roles.has(role_of(by.id)) { fail Refusal.forbidden.error() }
    Caller { signed_in: by }
  }
}
