// The decorations in the cross-section, which aren't to scale.

pub view Duck() {
  <svg viewBox="0 0 40 32" aria-hidden="true">
    <path d="M2 15Q9 21 20 17H33Q39 31 22 31Q4 31 2 15Z" fill="#ffd23e"/>
    <circle cx="27" cy="11" r="8" fill="#ffd23e"/>
    <path d="M33 10L40 12L33 15Z" fill="#f4772e"/>
    <circle cx="29" cy="9" r="1.3" fill="#3b2f1b"/>
    <path
      d="M12 22Q17 29 24 22"
      fill="none"
      stroke="#e5a910"
      stroke-width="1.6"
      stroke-linecap="round"
    />
  </svg>
}

pub view Ladder(...svg) {
  <svg viewBox="0 0 44 100" aria-hidden="true" ...>
    <path
      d="M4 98V16A13 13 0 0 1 30 16V32M16 98V16A13 13 0 0 1 42 16V32M4 56H16M4 72H16M4 88H16"
      fill="none"
      stroke="#8297a3"
      stroke-width="2.5"
      stroke-linecap="round"
    />
  </svg>
}

pub view Parasol(...svg) {
  <svg viewBox="0 0 110 60" aria-hidden="true" ...>
    <path
      d="M36 20V60M58 38L70 51H104M72 51L69 60M98 51L101 60"
      fill="none"
      stroke="#8297a3"
      stroke-width="2.5"
      stroke-linecap="round"
    />
    <path d="M2 24Q12 3 36 3Q60 3 70 24Z" fill="#f47b62"/>
    <path d="M24 24Q26 8 36 3Q46 8 48 24Z" fill="#fff6e9"/>
  </svg>
}
