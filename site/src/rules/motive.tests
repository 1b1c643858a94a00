// A trusting household drinks what it needs, and no more.
expect hold_back(10, 0, 70) == HeldBack { drunk: 0, hidden: 0 }
expect hold_back(10, 3, 70) == HeldBack { drunk: 3, hidden: 0 }

// An unsure one puts as much again aside, but only when it's in need.
expect hold_back(10, 0, 45) == HeldBack { drunk: 0, hidden: 0 }
expect hold_back(10, 3, 69) == HeldBack { drunk: 3, hidden: 3 }

// An aggrieved one hides water anyway, and more as its trust falls.
expect hold_back(10, 0, 44) == HeldBack { drunk: 0, hidden: 2 }
expect hold_back(10, 0, 0) == HeldBack { drunk: 0, hidden: 6 }

// Nobody can hold back water that they don't have.
expect hold_back(4, 3, 0) == HeldBack { drunk: 3, hidden: 1 }
expect hold_back(0, 4, 0) == HeldBack { drunk: 0, hidden: 0 }

expect shifted(95, 12) == 100 and shifted(10, -25) == 0 and shifted(50, -8) == 42
