.homecomings, .homecoming {
  display: grid;
  gap: 0.45rem;
}

.homecomings h3 { margin: 0 }
