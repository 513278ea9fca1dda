<svg xmlns="http://www.w3.org/2000/svg" viewBox="0 0 1440 320" preserveAspectRatio="xMidYMax slice">
  <path fill="#6f9c86" opacity=".3" d="M0 170 90 112l60 34L270 40l70 66 50-26 110 84 120-70 70 38L830 18l84 88 52-30 104 76 120-104 90 74 60-28 100 62v164H0z"/>
  <path fill="#3f7a5c" opacity=".55" d="m0 220 130-52 120 44 150-66 170 78 130-46 140 40 170-62 160 70 130-44 140 42v96H0z"/>
  <path fill="#1c4a35" d="M0 270c160-44 280 6 440-10s260-40 440-8 340-24 560 8v60H0z"/>
</svg>
