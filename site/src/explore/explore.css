.aside { opacity: 0.3 }
