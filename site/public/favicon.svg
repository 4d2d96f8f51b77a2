<svg xmlns="http://www.w3.org/2000/svg" viewBox="0 0 32 32"><circle cx="11" cy="16" r="10" fill="#3f7d3a"/><circle cx="21" cy="16" r="10" fill="#c98a0b" opacity=".85"/></svg>
