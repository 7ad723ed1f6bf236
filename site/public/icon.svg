<svg xmlns="http://www.w3.org/2000/svg" viewBox="0 0 32 30">
  <path fill="#256b4f" d="M4 2.5 11 8q5-1.6 10 0l7-5.5q1.8 6 .7 11.5Q31 27.5 16 27.5T3.3 14Q2.2 8.5 4 2.5Z"/>
  <ellipse fill="#f3c95c" cx="10.8" cy="17" rx="2.4" ry="2.8"/>
  <ellipse fill="#f3c95c" cx="21.2" cy="17" rx="2.4" ry="2.8"/>
</svg>
