<svg xmlns="http://www.w3.org/2000/svg" viewBox="-16 -16 32 32">
  <circle r="16" fill="#236b47"/>
  <circle cy="-9" r="4.5" fill="#ff8fc0"/>
  <circle cx="8.6" cy="-2.8" r="4.5" fill="#ffc94d"/>
  <circle cx="5.3" cy="7.3" r="4.5" fill="#c4a2ff"/>
  <circle cx="-5.3" cy="7.3" r="4.5" fill="#62e0ee"/>
  <circle cx="-8.6" cy="-2.8" r="4.5" fill="#ff8657"/>
</svg>
