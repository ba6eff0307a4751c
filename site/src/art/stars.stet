pub view Stars(count: Int) {
  <svg class="stars" viewBox="0 0 72 24" role="img" aria-label="{count} of 3 stars">
    for i in 0..3 {
      <path
        class.earned={i < count}
        transform="translate({24 * i} 0)"
        d="M 12 3 L 15 9 L 21 10 L 16.5 14.5 L 17.5 21 L 12 18 L 6.5 21 L 7.5 14.5 L 3 10 L 9 9 Z"
      />
    }
  </svg>
}
